// These read the menu back from the page. The figures are worked out from `closed_study`'s table.
import test_tabs { BrowserTab, css }
import server/scenarios { wait }
import ./fixtures {
  Plan, closed_study, closing, open_study, outline, researcher, sort_of, take_part, thin_study,
}
import ./main { play }
import ./menus

with scenarios

fn open_menu() -> BrowserTab {
  rita = researcher()
  rita.open_tab("/studies/{closed_study(rita)}")
}

test "the menu shows each card once, with the evidence for its place" with test_tabs {
  play(() => {
    tab = open_menu()
    expect outline(tab).join(" ") == "Cars License Parking Family Birth Marriage Money Tax"
    expect tab.is_visible("3 sections.")
    expect tab.texts(css(".pile-top .badge")) == ["67% alike", "100% alike"]
    expect tab.texts(css(".fit")) == ["67%", "67%", "100%", "100%"]
    expect tab.texts(css(".suggestions small")) == List.filled(3, Text("Written by 2 people"))
  })
}

test "the researcher chooses a heading and moves cards, and the figures follow" with test_tabs {
  play(() => {
    tab = open_menu()
    tab.click("Other headings for Family")
    expect tab.texts(css("[role=menuitem]")) == ["Papers (1 person)"]
    tab.click("Papers (1 person)")
    tab.click("Put License under")
    tab.click(css("[role=menuitem]", text: "Papers"))
    expect outline(tab).join(" ") == "Papers License Birth Marriage Cars Parking Money Tax"
    expect tab.texts(css(".pile-top .badge, .fit")) == ["56% alike", "33%", "67%", "67%"]

    tab.click("Put Marriage under")
    tab.click("A section of its own")
    wait(1s)
    tab.resize(1400, 1200)
    tab.drag(css(".card-title", text: "Tax"), css(".card-title", text: "Parking"))
    wait(1s)
    tab.reload()
    expect outline(tab).join(" ") == "Papers License Birth Cars Parking Tax Family Marriage"
  })
}

// Cars and Family shared a pile 2 times in 12, and Tax shared one with those four once in 12.
test "regrouping at a lower similarity joins sections, and asks before undoing edits"
    with test_tabs {
  play(() => {
    tab = open_menu()
    tab.type("Similarity needed", "15")
    tab.click("Regroup")
    expect outline(tab).join(" ") == "Papers License Birth Parking Marriage Money Tax"

    tab.click("Other headings for Money")
    tab.click("Bills (1 person)")
    tab.type("Similarity needed", "40")
    tab.click("Regroup")
    tab.click("Regroup them")
    expect outline(tab).join(" ") == "Cars License Parking Family Birth Marriage Money Tax"
  })
}

test "a card that nobody sorted is in the menu, marked as a guess" with test_tabs {
  play(() => {
    rita = researcher()
    (id, never_sorted) = thin_study(rita)
    tab = rita.open_tab("/studies/{id}")
    expect outline(tab).join(" ") == "Papers License Birth Tax"
    marks = tab.texts(css(".card-title"))
      .map(title => Text(if title == never_sorted { "A guess" } else { "100%" }))
    expect tab.texts(css(".fit")) == marks
  })
}

test "cards that share a section but were never dealt together are marked untested" with test_tabs {
  play(() => {
    rita = researcher()
    id = open_study(rita, hand_size: 2)
    apart: Plan = [("0", [0]), ("1", [1]), ("2", [2]), ("3", [3])]
    anns_card = sort_of(take_part(id, "ann", apart), id).hand.keys()[0]
    bos_card = sort_of(take_part(id, "bo", apart), id).hand.keys()[0]
    rita.send(closing(rita, id))
    rita.send(Server.menus.move_card(id, anns_card, "{bos_card}"))
    expect rita.open_tab("/studies/{id}").texts(css(".pile .badge")) == ["Untested", "Untested"]
  })
}
