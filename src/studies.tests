import test_tabs { css }
import server/scenarios
import ./account { joined, signed_in }
import ./fixtures { draft_study, open_study, researcher, sample_details, seen_study }
import ./cards
import ./main { play }
import ./people { invited }

with scenarios

test "a researcher starts a study, and is told of a mistake in it" with test_tabs {
  play(() => {
    tab = signed_in("admin").open_tab("/studies")
    tab.click("New study")
    tab.type("Title", "City services")
    tab.type("Cards for each person", "1")
    tab.click("Create study")
    expect tab.is_visible("Deal each person from 2 to 40 cards.")
    tab.type("Cards for each person", "12")
    tab.click("Create study")
    tab.click("Edit details")
    tab.type("Title", "County services")
    tab.click("Save details")
    tab.reload()
    expect tab.texts(css("dd")) == ["Up to 12", "None"]
    tab.click("Add common services")
    tab.click("Your studies")
    expect tab.texts(css(".tile > *")) == ["Draft", "County services", "28 cards"]
  })
}

test "only researchers have studies, and each sees only their own" {
  play(() => {
    (rita, _) = invited("rita", :researcher)
    _ = rita.send(Server.studies.create(sample_details()))
    expect rita.send(Server.studies.mine()).size == 1
    expect signed_in("admin").send(Server.studies.mine()).is_empty()
    expect joined("ann").send(Server.studies.create(sample_details())) fails e
      and e.message == "That's only for researchers."
  })
}

test "a researcher opens a study, and later deletes it" with test_tabs {
  play(() => {
    rita = researcher()
    tab = rita.open_tab("/studies/{draft_study(rita, hand_size: 20)}")
    tab.click("Open the study")
    expect tab.has_text(css("dialog"), "is dealt 4 of the cards")
    tab.click("Open it")
    expect tab.texts(css("hgroup .badge")) == ["Open"] and not tab.is_visible("Add cards")
    tab.click("Delete")
    tab.click("Delete it")
    expect tab.address() == "/studies" and tab.is_visible("You haven't started a study yet.")
  })
}

test "a study isn't opened with one card, or with cards that its researcher hasn't seen" {
  play(() => {
    rita = researcher()
    id = draft_study(rita, "License")
    opening = Server.studies.open(seen_study(rita, id))
    expect rita.send(opening) fails e and e.message.contains("at least two cards")
    rita.send(Server.cards.add(id, "Parking"))
    expect rita.send(opening) fails e and e.code == "changed_elsewhere"
  })
}

test "a study isn't opened while cards are typed but not yet added" with test_tabs {
  play(() => {
    rita = researcher()
    id = draft_study(rita)
    tab = rita.open_tab("/studies/{id}")
    tab.type("New cards", "Tax\nVoting")
    if each(false, true) { tab.reload() }
    tab.click("Open the study")
    expect not tab.is_visible("Open it") and tab.value("New cards") == "Tax\nVoting"
    expect tab.screen().contains("Add the cards that you've typed")

    tab.click("Add cards")
    tab.click("Open the study")
    tab.click("Open it")
    opened = rita.send(Server.studies.one(id))
    expect opened.stage == :open and opened.cards.size == 6
  })
}

test "an open study refuses every edit" {
  play(() => {
    rita = researcher()
    id = open_study(rita)
    card = copy rita.send(Server.studies.one(id)).cards[0]
    replies = [
      rita.post_call(Server.cards.add(id, "Tax")),
      rita.post_call(Server.cards.remove(id, Seen.of(card))),
      rita.post_call(Server.cards.reword(id, card.id, Edit.of(card.wording, card.wording))),
      rita.post_call(Server.studies.describe(id, Edit.of(sample_details(), sample_details(3)))),
      rita.post_call(Server.studies.open(seen_study(rita, id))),
    ]
    expect replies.all(reply => reply.contains("already been opened"))
  })
}
