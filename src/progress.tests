import test_tabs { css }
import server/scenarios { becomes_true }
import ./fixtures { cars_and_family, dealt_in, open_study, researcher, sort_of, take_part }
import ./main { play }
import ./sorting

test "the researcher watches the counts change as people take part" with scenarios, test_tabs {
  play(() => {
    rita = researcher()
    id = open_study(rita, "A\nB\nC\nD\nE", hand_size: 3)
    tab = rita.open_tab("/studies/{id}")
    expect tab.texts(css(".stats dd")) == ["0", "0", "0", "10"]
    tab.click("Copy the link")
    expect tab.copied() is some(link) and link.starts_with("http") and link.ends_with("/sort/{id}")

    ann = take_part(id, "ann", [("All", [0, 1, 2, 3, 4])])
    _ = (dealt_in(id, "bo"), dealt_in(id, "cy"))
    expect becomes_true(5s, () => tab.texts(css(".stats dd")) == ["1", "2", "3", "7"])
    expect tab.texts(css("td:nth-child(2)")) == ["0", "0", "1", "1", "1"]
    expect tab.texts(css("td:nth-child(3)")) == ["4", "4", "2", "2", "2"]
    anns_cards = sort_of(ann, id).hand.keys().sorted().map(card => Text("ABCDE"[card..card + 1]))
    expect tab.texts(css("td:first-child"))[2..] == anns_cards
    expect rita.open_tab("/studies").is_visible("5 cards, 1 sort handed in")

    ann.send(Server.sorting.take_back(id))
    expect becomes_true(5s, () => tab.texts(css(".stats dd")) == ["0", "3", "0", "10"])
  })
}

test "the researcher is told that they'll see each sort" with scenarios, test_tabs {
  play(() => {
    rita = researcher()
    screen = rita.open_tab("/studies/{open_study(rita)}").screen()
    expect screen.contains(
      "After closing you'll see the combined results, and each sort without its maker's name."
    )
  })
}

test "the counts and the warning leave out cards that are set aside" with scenarios, test_tabs {
  play(() => {
    rita = researcher()
    id = open_study(rita)
    take_part(id, "ann", [("Cars", [0, 1])], unknown: [2, 3])
    take_part(id, "bo", [("Papers", [0, 2])], unknown: [1, 3])
    tab = rita.open_tab("/studies/{id}")
    expect tab.texts(css(".stats dd")) == ["2", "0", "2", "4"]
    expect tab.texts(css("tbody td")).chunks(3).map(row => row.join(","))
      == ["Marriage,0,3", "Parking,1,2", "Birth,1,2", "License,2,1"]
    tab.click("Close the study")
    expect tab.is_visible(
      "It can't be reopened. The results will come from 2 sorts. 4 pairs will be untested. 1 card that nobody sorted will be placed by a guess."
    )
  })
}

test "a study has fallen behind if it has fewer sorts, tested pairs or sorted cards" {
  unsorted = CardProgress { title: "Tax", sorted_by: 0, untested_pairs: 2 }
  shown = Progress { handed_in: 3, unfinished: 0, tested_pairs: 5, untested_pairs: 1, cards: [] }
  expect Progress { ..shown, handed_in: 2 }.is_behind(shown)
  expect Progress { ..shown, tested_pairs: 4, untested_pairs: 2 }.is_behind(shown)
  expect Progress { ..shown, cards: [unsorted] }.is_behind(shown)
  expect not Progress { ..shown, handed_in: 4, unfinished: 9 }.is_behind(shown)
}
