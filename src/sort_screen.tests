// A participant's screens.
import test_tabs { BrowserTab, css, open_tab }
import server/scenarios { wait }
import ./account { join_by_form }
import ./fixtures { cars_and_family, dealt_in, lay_out, open_study, researcher, sort_of, take_part }
import ./main { play }

with scenarios

pub fn put_card(tab: BrowserTab, card: Str, pile: Str) {
  tab.click("Put {card} in")
  tab.click(css("[role=menuitem]", text: pile))
}

fn cards_in(tab: BrowserTab, pile: Int) -> List<Text> {
  tab.texts(css(".piles > .pile:nth-child({pile}) .card-title"))
}

test "a citizen follows a link, joins, sorts the cards and hands them in" with test_tabs {
  play(() => {
    tab = open_tab("/sort/{open_study(researcher(), hand_size: 20)}")
    join_by_form(tab, "ann")
    tab.click("Deal my cards")
    put_card(tab, "License", "A new pile")
    put_card(tab, "Parking", "Pile 1")
    put_card(tab, "Birth", "A new pile")
    expect tab.is_visible("3 of 4 sorted") and tab.texts(css(".tray .card-title")) == ["Marriage"]

    tab.type("Name of pile 2", "Family")
    put_card(tab, "Marriage", "Family")
    tab.click("Hand in my sort")
    expect tab.is_visible("Give every pile a name.")
    tab.type("Name of pile 1", "Cars")
    tab.click("Hand in my sort")
    expect tab.texts(css(".pile h2")) == ["Cars", "Family"]
    expect cards_in(tab, 1) == ["License", "Parking"] and cards_in(tab, 2) == ["Birth", "Marriage"]

    tab.visit("/")
    expect tab.texts(css(".tile > *"))
      == ["Handed in", "City services", "4 cards, about 3 minutes", "See your sort"]
  })
}

test "a participant takes a sort back, and breaks up a pile" with test_tabs {
  play(() => {
    id = open_study(researcher())
    tab = take_part(id, "ann", cars_and_family).open_tab("/sort/{id}")
    tab.click("Take it back")
    tab.click("Break up pile 1")
    put_card(tab, "Birth", "Back with your cards")
    tab.reload()
    expect tab.value("Name of pile 1") == "Family" and cards_in(tab, 1) == ["Marriage"]
    expect tab.is_visible("You still have 3 cards to sort.")
  })
}

test "cards are dragged to a pile, to a new pile and back" with test_tabs {
  play(() => {
    id = open_study(researcher())
    ann = dealt_in(id, "ann")
    lay_out(ann, id, cars_and_family)
    tab = ann.open_tab("/sort/{id}")
    tab.resize(1600, 900)
    tab.drag(css(".card-title", text: "Parking"), css(".card-title", text: "Birth"))
    wait(1s)
    tab.drag(css(".card-title", text: "Marriage"), css(".new-pile ul"))
    wait(1s)
    tab.drag(css(".card-title", text: "License"), css(".tray ul"))
    wait(1s)
    expect sort_of(ann, id).piles.map(pile => pile.cards.sorted()) == [[1, 2], [3]]
  })
}

test "a move shows at once, and goes back only if it can't be saved" with test_tabs {
  play(() => {
    id = open_study(researcher())
    ann = dealt_in(id, "ann")
    tab = ann.open_tab("/sort/{id}")
    tab.set_network(:lost_reply(1))
    put_card(tab, "License", "A new pile")
    wait(1m)
    tab.set_network(:offline)
    put_card(tab, "Parking", "Pile 1")
    expect cards_in(tab, 1) == ["License", "Parking"]
    wait(1m)
    expect cards_in(tab, 1) == ["License"] and sort_of(ann, id).piles.size == 1
  })
}

test "moves on two devices are both kept" with test_tabs {
  play(() => {
    id = open_study(researcher())
    ann = dealt_in(id, "ann")
    (laptop, phone) = (ann.open_tab("/sort/{id}"), ann.open_tab("/sort/{id}", browser: "phone"))
    put_card(laptop, "License", "A new pile")
    put_card(phone, "Birth", "A new pile")
    expect cards_in(phone, 1) == ["License"] and cards_in(phone, 2) == ["Birth"]
  })
}

test "a pile's name is kept through a reload, though its field was never left" with test_tabs {
  play(() => {
    id = open_study(researcher())
    tab = dealt_in(id, "ann").open_tab("/sort/{id}")
    put_card(tab, "License", "A new pile")
    tab.type("Name of pile 1", "Motoring")
    wait(5s)
    tab.reload()
    expect tab.value("Name of pile 1") == "Motoring"
  })
}
