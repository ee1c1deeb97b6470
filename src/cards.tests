import test_tabs { css }
import server/scenarios
import ./fixtures { draft_study, researcher }
import ./main { play }
import ./studies

with scenarios

expect read_line(" Permit | For a shed ") == Wording { title: "Permit", hint: "For a shed" }
expect read_line("In | out\tBoth ways") == Wording { title: "In | out", hint: "Both ways" }
expect read_line("| Only a hint") is none

test "a researcher adds, rewords and removes cards" with test_tabs {
  play(() => {
    rita = researcher()
    tab = rita.open_tab("/studies/{draft_study(rita, "License")}")
    tab.type("New cards", "Parking | In the street\n\nBirth")
    tab.click("Add cards")
    expect tab.texts(css(".card-face > *")) == ["License", "Parking", "In the street", "Birth"]

    tab.click("Edit Birth")
    tab.type("Service", "parking")
    tab.click("Save card")
    expect tab.is_visible("Two cards can't both be called “parking”.")
    tab.type("Service", "Death")
    tab.click("Save card")
    tab.click("Remove Parking")
    expect tab.texts(css(".card-title")) == ["License", "Death"]
  })
}

test "if one line is refused, no card is added" {
  play(() => {
    rita = researcher()
    id = draft_study(rita)
    (lines, reason) = each(
      (Text("Tax\nTAX"), "Two cards can't both"),
      (Text("Pay tax\nPay  tax"), "Two cards can't both"),
      (Text("Tax\n" + "x".repeat(81)), "Line 2 needs a title"),
      (Text(" \n "), "Write at least one card."),
      (List.filled_by(147, n => "Card {n}").join("\n"), "A study can have up to 150 cards."),
    )
    expect rita.send(Server.cards.add(id, lines)) fails e and e.message.starts_with(reason)
    expect rita.send(Server.studies.one(id)).cards.size == 4
  })
}

test "a card isn't changed by another researcher, or from a screen that's out of date" {
  play(() => {
    (rita, omar) = (researcher(), researcher("omar"))
    id = draft_study(rita)
    card = copy rita.send(Server.studies.one(id)).cards[0]
    rewording =
      Server.cards.reword(id, card.id, Edit.of(card.wording, Wording { title: "Tax", hint: "" }))
    expect omar.send(rewording) fails e and e.kind is :not_found
    _ = rita.send(rewording)
    expect rita.send(Server.cards.remove(id, Seen.of(card))) fails e
      and e.code == "changed_elsewhere"
  })
}
