// A participant's screens.
import test_tabs { BrowserTab, css, open_tab }
import server/scenarios { wait }
import ./account { join_by_form, joined }
import ./fixtures {
  cars_and_family, dealt_in, four_cards, lay_out, money_cards, open_study, put_card, researcher,
  sample_details, seen_study, sort_of, take_part, two_piles,
}
import ./main { play }
import ./study { Details }
import ./studies
import ./cards
import ./sorting

with scenarios

fn cards_in(tab: BrowserTab, pile: Int) -> List<Text> {
  tab.texts(css(".piles > .pile:nth-child({pile}) .card-title"))
}

test "a citizen follows a link, joins, sorts the cards and hands them in" with test_tabs {
  play(() => {
    tab = open_tab("/sort/{open_study(researcher(), hand_size: 20)}")
    join_by_form(tab, "ann")
    tab.click("Deal my cards")
    put_card(tab, "License", "A new pile")
    put_card(tab, "Parking", "Pile 1")
    put_card(tab, "Birth", "A new pile")
    expect tab.is_visible("3 of 4 sorted") and tab.texts(css(".tray .card-title")) == ["Marriage"]

    tab.type("Name of pile 2", "Family")
    put_card(tab, "Marriage", "Family")
    tab.click("Hand in my sort")
    expect tab.is_visible("Give every pile a name.")
    tab.type("Name of pile 1", "Cars")
    tab.click("Hand in my sort")
    expect tab.texts(css(".pile h2")) == ["Cars", "Family"]
    expect cards_in(tab, 1) == ["License", "Parking"] and cards_in(tab, 2) == ["Birth", "Marriage"]

    tab.visit("/")
    expect tab.texts(css(".tile > *"))
      == ["Handed in", "City services", "4 cards, about 3 minutes", "See your sort"]
  })
}

const who_sees_it: List<Text> = [
  "No other participant sees your sort.",
  "Once the study closes, the researcher may see your piles and what you called them, but isn't given your name or email address.",
  "They may see which cards you set aside, even before it closes.",
  "The researcher might still guess whose sort it is, so keep personal details out of your pile names.",
  "The site's admins can get to see any study's sorts, and may work out whose each is, including yours.",
]

test "a citizen is told who may see their sort, on a phone and on a wide screen" with test_tabs {
  (width, height) = each((390, 800), (1600, 900))
  play(() => {
    tab = open_tab("/sort/{open_study(researcher())}")
    tab.resize(width, height)
    join_by_form(tab, "ann")
    expect tab.is_visible("Deal my cards") and not tab.screen().contains("combined")
    for sentence in who_sees_it { expect tab.is_visible(sentence) }
  })
}

test "nobody can reach the deal without passing all of the warning" with test_tabs {
  (width, height) = each((320, 568), (390, 800), (1600, 900))
  instructions = each("", "Take your time.\n".repeat(37))
  play(() => {
    rita = researcher()
    id = rita.send(Server.studies.create(Details { ..sample_details(), instructions }))
    rita.send(Server.cards.add(id, four_cards))
    rita.send(Server.studies.open(seen_study(rita, id)))
    ann = joined("ann")
    tab = ann.open_tab("/")
    tab.resize(width, height)
    tab.click("City services")

    // It ends above the button, and the two fit on the screen together.
    button = tab.bounding_box("Deal my cards")
    for sentence in who_sees_it {
      words = tab.bounding_box(css("p, li", text: sentence))
      expect words.y + words.height <= button.y
      expect button.y + button.height - words.y <= F64(height)
    }

    expect not tab.overflows_horizontally(css("main"))
    expect ann.send(Server.sorting.desk(id)).sort is none
  })
}

test "a participant takes a sort back, and breaks up a pile" with test_tabs {
  play(() => {
    id = open_study(researcher())
    tab = take_part(id, "ann", cars_and_family).open_tab("/sort/{id}")
    tab.click("Take it back")
    tab.click("Break up pile 1")
    put_card(tab, "Birth", "Back with your cards")
    tab.reload()
    expect tab.value("Name of pile 1") == "Family" and cards_in(tab, 1) == ["Marriage"]
    expect tab.is_visible("You still have 3 cards to sort.")
  })
}

test "a pile is broken up while its new name is still being typed" with test_tabs {
  play(() => {
    id = open_study(researcher(), money_cards)
    ann = dealt_in(id, "ann")
    lay_out(ann, id, two_piles("Tax", "Benefits"))
    tab = ann.open_tab("/sort/{id}")
    tab.type("Name of pile 1", "Bills")
    tab.click("Break up pile 1")
    wait(5s)
    for is_reloaded in [false, true] {
      if is_reloaded { tab.reload() }
      expect not tab.is_visible(css("[role=alert]"))
      expect tab.count(css(".piles > .pile")) == 1 and tab.value("Name of pile 1") == "Benefits"
      expect cards_in(tab, 1) == ["Claim child benefit", "Get help with rent"]
      expect tab.is_visible("You still have 2 cards to sort.")
    }
  })
}

fn cards_aside(tab: BrowserTab) -> List<Text> { tab.texts(css(".set-aside .card-title")) }

test "a card is set aside and brought back, on a phone and on a wide screen" with test_tabs {
  (width, height) = each((390, 800), (1600, 900))
  rent = "Get help with rent"
  play(() => {
    id = open_study(researcher(), money_cards)
    ann = dealt_in(id, "ann")
    lay_out(ann, id, [("Tax", [0, 1])])
    tab = ann.open_tab("/sort/{id}")
    tab.resize(width, height)
    put_card(tab, rent, "I don't know this")
    expect tab.is_visible("You still have 1 card to sort.") and tab.is_visible("3 of 4 sorted")
    expect tab.count(css(".board input")) == 1 and not tab.overflows_horizontally(css("main"))
    tab.click("Hand in my sort")
    tab.reload()
    expect cards_aside(tab) == [rent]
      and tab.texts(css(".tray .card-title")) == ["Claim child benefit"]

    put_card(tab, "Claim child benefit", "A new pile")
    tab.type("Name of pile 2", "Benefits")
    tab.click("Hand in my sort")
    expect tab.texts(css(".pile h2")) == ["Tax", "Benefits"] and cards_aside(tab) == [rent]

    tab.click("Take it back")
    put_card(tab, rent, "Back with your cards")
    expect cards_aside(tab).is_empty() and tab.is_visible("You still have 1 card to sort.")
    put_card(tab, rent, "I don't know this")
    put_card(tab, rent, "Tax")
    expect cards_aside(tab).is_empty() and cards_in(tab, 1).has(rent)
    tab.click("Hand in my sort")
    expect tab.is_visible("Take it back") and not tab.is_visible("Set aside")
  })
}

test "cards are dragged to be set aside, and from there to a pile" with test_tabs {
  play(() => {
    id = open_study(researcher())
    ann = dealt_in(id, "ann")
    lay_out(ann, id, [("Cars", [0, 1]), ("Family", [2])])
    tab = ann.open_tab("/sort/{id}")
    tab.resize(1600, 900)
    for card in ["Birth", "Marriage"] {
      tab.drag(css(".card-title", text: card), css(".set-aside ul"))
      wait(1s)
    }

    tab.drag(css(".card-title", text: "Birth"), css(".card-title", text: "License"))
    wait(1s)
    sort = sort_of(ann, id)
    expect sort.piles.map(pile => pile.cards.sorted()) == [[0, 1, 2]]
      and sort.set_aside.keys() == [3]
  })
}

test "cards that are set aside are dragged to a new pile, and back to be sorted" with test_tabs {
  play(() => {
    id = open_study(researcher(), money_cards)
    ann = dealt_in(id, "ann")
    lay_out(ann, id, [("Tax", [0, 1])])
    for card in [2, 3] { ann.send(Server.sorting.arrange(id, :set_aside(card))) }
    tab = ann.open_tab("/sort/{id}")
    tab.resize(1600, 900)
    tab.drag(css(".card-title", text: "Claim child benefit"), css(".new-pile ul"))
    wait(1s)
    tab.drag(css(".card-title", text: "Get help with rent"), css(".tray ul"))
    wait(1s)
    expect sort_of(ann, id).piles.map(pile => (pile.name, pile.cards))
      == [("Tax", [0, 1]), ("", [2])]
    expect cards_in(tab, 2) == ["Claim child benefit"] and cards_aside(tab).is_empty()
    expect tab.is_visible("3 of 4 sorted") and tab.is_visible("You still have 1 card to sort.")
  })
}

test "setting a card aside shows at once, and goes back if it can't be saved" with test_tabs {
  play(() => {
    id = open_study(researcher())
    tab = dealt_in(id, "ann").open_tab("/sort/{id}")
    put_card(tab, "License", "A new pile")
    tab.set_network(:offline)
    put_card(tab, "License", "I don't know this")
    expect cards_aside(tab) == ["License"] and cards_in(tab, 1).is_empty()
    wait(1m)
    expect cards_aside(tab).is_empty() and cards_in(tab, 1) == ["License"]
  })
}

test "cards are dragged to a pile, to a new pile and back" with test_tabs {
  play(() => {
    id = open_study(researcher())
    ann = dealt_in(id, "ann")
    lay_out(ann, id, cars_and_family)
    tab = ann.open_tab("/sort/{id}")
    tab.resize(1600, 900)
    tab.drag(css(".card-title", text: "Parking"), css(".card-title", text: "Birth"))
    wait(1s)
    tab.drag(css(".card-title", text: "Marriage"), css(".new-pile ul"))
    wait(1s)
    tab.drag(css(".card-title", text: "License"), css(".tray ul"))
    wait(1s)
    expect sort_of(ann, id).piles.map(pile => pile.cards.sorted()) == [[1, 2], [3]]
  })
}

test "a move shows at once, and goes back only if it can't be saved" with test_tabs {
  play(() => {
    id = open_study(researcher())
    ann = dealt_in(id, "ann")
    tab = ann.open_tab("/sort/{id}")
    tab.set_network(:lost_reply(1))
    put_card(tab, "License", "A new pile")
    wait(1m)
    tab.set_network(:offline)
    put_card(tab, "Parking", "Pile 1")
    expect cards_in(tab, 1) == ["License", "Parking"]
    wait(1m)
    expect cards_in(tab, 1) == ["License"] and sort_of(ann, id).piles.size == 1
  })
}

test "moves on two devices are both kept" with test_tabs {
  play(() => {
    id = open_study(researcher())
    ann = dealt_in(id, "ann")
    (laptop, phone) = (ann.open_tab("/sort/{id}"), ann.open_tab("/sort/{id}", browser: "phone"))
    put_card(laptop, "License", "A new pile")
    put_card(phone, "Birth", "A new pile")
    expect cards_in(phone, 1) == ["License"] and cards_in(phone, 2) == ["Birth"]
  })
}

test "a pile's name is kept through a reload, though its field was never left" with test_tabs {
  play(() => {
    id = open_study(researcher())
    tab = dealt_in(id, "ann").open_tab("/sort/{id}")
    put_card(tab, "License", "A new pile")
    tab.type("Name of pile 1", "Motoring")
    wait(5s)
    tab.reload()
    expect tab.value("Name of pile 1") == "Motoring"
  })
}

type OneOfTwo = Int where 0 <= it < 2
type Typed = cars | half_typed | family
type Doing = type_name(pile: OneOfTwo, name: Typed) | pause | press_enter | press_tab
type Doings = List<Doing> where it.size <= 5
type Ending = close_the_tab | follow_a_link | hand_in

table text_of(name: Typed) -> Str {
  :cars       => "Cars"
  :half_typed => "Cars and "
  :family     => "Family"
}

test "however they stop, the names that were typed last are saved" (earlier: Doings, last: Typed)
    with test_tabs {
  set_time_limit(3m)
  ending = each(Ending.close_the_tab, Ending.follow_a_link, Ending.hand_in)
  play(() => {
    id = open_study(researcher())
    ann = dealt_in(id, "ann")
    lay_out(ann, id, cars_and_family)
    tab = ann.open_tab("/sort/{id}")
    var names: List<Text> = ["Cars", "Family"], in_field: Int? = none
    for doing in earlier + [:type_name(0, last)] {
      match doing {
        :type_name(pile, name) => {
          tab.type("Name of pile {pile + 1}", text_of(name))
          (names[pile], in_field) = (text_of(name), pile)
        }
        :pause => wait(5s)
        :press_enter => if in_field.take() is not none { tab.press("enter") }
        :press_tab => if in_field.take() is not none { tab.press("tab") }
      }

      // Saving mustn't change a name that's still being typed, even by its last space.
      if in_field is some(pile) { expect tab.value("Name of pile {pile + 1}") == names[pile] }
    }

    match ending {
      :close_the_tab => {
        wait(5s)
        tab.close()
      }
      :follow_a_link => tab.click("Closed Door")
      :hand_in => tab.click("Hand in my sort")
    }

    wait(5s)
    saved = sort_of(ann, id)
    expect saved.piles.map(pile => pile.name) == names.map(name => Text(name.trim()))
    expect saved.is_handed_in == (ending == :hand_in and names[0] != names[1])
  })
}
