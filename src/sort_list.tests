import tasks
import test_tabs { css }
import server/scenarios { TestClient, kill, start }
import ../share/pair_tally { Tally }
import ./fixtures {
  Plan, cars_and_family, closed_after, closed_study, closing, dealt_in, exemption, lay_out, listed,
  money_cards, number_of, open_study, regrouped, researcher, saved_headings, seen_study,
  study_with_exemption, study_with_stuff, take_part, twenty_sorts, two_piles, two_sections,
}
import ./main { play }
import ./menus
import ./progress
import ./results
import ./sorting
import ./studies

with scenarios

test "only the sorts that are handed in are listed, as they were written" {
  play(() => {
    rita = researcher()
    id = open_study(rita)
    take_part(id, "ann", [("family", [3, 2]), ("Cars", [1, 0])])
    take_part(id, "bo", cars_and_family).send(Server.sorting.take_back(id))
    lay_out(dealt_in(id, "cy"), id, cars_and_family)
    rita.send(closing(rita, id))
    piles = [ShownPile { name: "Cars", cards: [0, 1] }, ShownPile { name: "family", cards: [2, 3] }]
    expect listed(rita, id)
      == [ListedSort { number: 1, pile_count: 2, piles, set_aside: [], is_left_out: false }]
  })
}

test "sorts are numbered in no order that people came in, and keep their numbers" {
  play(() => {
    rita = researcher()
    id = twenty_sorts(rita)
    sorts = listed(rita, id)
    expect sorts.map(sort => sort.number) == List.filled_by(20, at => at + 1)
    people = sorts.map(sort => sort.piles[0].name)
    expect people.sorted() == List.filled_by(20, person => person.zero_pad(2))
    expect people != people.sorted() and people != people.sorted().reversed()

    (one, two) = (sorts.filter(it => it.pile_count == 1), sorts.filter(it => it.pile_count == 2))
    expect listed(rita, id, Query { sort: "pile_count" }) == one + two
    expect listed(rita, id, Query { sort: "-pile_count" }) == two + one
    expect listed(rita, id, Query { sort: "-number" }) == sorts.reversed()
    expect listed(rita, id, Query { page: 3, page_size: 8 }) == sorts[16..]

    rita.send(Server.sort_list.leave_out_below(id, 2))
    rita.send(Server.sort_list.leave_out(id, two[0].number))
    rita.send(Server.sort_list.put_back(id, one[0].number))
    kill()
    start([])
    left_out = one[1..] + [two[0]]
    expect listed(rita, id)
      == sorts.map(sort => ListedSort { ..sort, is_left_out: left_out.has(sort) })
  })
}

test "the page lists each sort's piles, and orders the sorts by how many they have" with test_tabs {
  play(() => {
    rita = researcher()
    tab = rita.open_tab("/studies/{closed_study(rita)}")
    tab.click("Sorts")
    expect tab.texts(css("td:nth-child(1)")) == ["1", "2", "3"]
    tab.click("Piles")
    expect tab.texts(css("td:nth-child(2)")) == ["2", "3", "3"]
    expect tab.texts(css("tbody tr:first-child :is(dt, dd)"))
      == ["Papers", "License · Birth · Marriage", "Money", "Parking · Tax"]
  })
}

test "cards that are set aside are listed after the piles, in the study's order" with test_tabs {
  play(() => {
    rita = researcher()
    id = open_study(rita)
    take_part(id, "ann", [("Family", [2])], unknown: [3, 0, 1])
    rita.send(closing(rita, id))
    expect rita.open_tab("/studies/{id}?show=sorts").texts(css("td :is(dt, dd, p)"))
      == ["Family", "Birth", "Set aside: License · Parking · Marriage"]
  })
}

test "cards that are set aside add nothing to a sort's count of piles, or to Names" with test_tabs {
  play(() => {
    rita = researcher()
    id = study_with_exemption(rita)
    rita.send(closing(rita, id))
    tab = rita.open_tab("/studies/{id}?show=sorts")
    expect tab.texts(css("td:nth-child(2)")) == List.filled(5, Text("2"))
    expect tab.texts(css(".listed-aside")) == List.filled(3, "Set aside: {exemption}")
    tab.type("Sorts with fewer piles than", "3")
    tab.click("Leave them out")
    expect tab.screen().contains("At least one sort has to count")
    tab.click("Names")
    expect tab.texts(css("tbody td:not(:last-child)")) == ["Benefits", "5", "Tax", "5"]
  })
}

test "careless sorts stop counting at once, and the menu follows when it's regrouped" {
  play(() => {
    rita = researcher()
    id = study_with_stuff(rita)
    (never_cleaned, found) =
      (rita.send(Server.menus.one(id)), rita.send(Server.results.similarities(id)))
    expect never_cleaned.headings == two_sections("stuff", "stuff")
    expect found.tallies[0][2] == Tally { dealt: 5, together: 2 }

    rita.send(Server.sort_list.leave_out_below(id, 2))
    kill()
    start([])
    (counts, menu) = (rita.send(Server.progress.so_far(id)), rita.send(Server.menus.one(id)))
    expect (counts.handed_in, counts.left_out) == (5, 2)
    expect rita.send(Server.results.similarities(id)).tallies[0][2]
      == Tally { dealt: 3, together: 0 }
    expect menu.headings == never_cleaned.headings and menu.has_cleaning_changed
    expect menu.suggestions.get("stuff")?.map(it => it.heading) == ["Benefits", "Tax"]

    expect regrouped(rita, id) == two_sections("Tax", "Benefits")
    expect rita.send(Server.menus.choose_heading(id, "Tax", "stuff")) fails e
      and e.message.contains("listed under Names")
    expect rita.send(Server.sort_list.leave_out_below(id, 3)) fails e
      and e.message.starts_with("At least one sort")
    expect rita.send(Server.progress.so_far(id)) == counts
    expect not rita.send(Server.menus.one(id)).has_cleaning_changed

    rita.send(Server.sort_list.put_back_all(id))
    expect rita.send(Server.menus.one(id)).has_cleaning_changed
    _ = regrouped(rita, id)
    expect rita.send(Server.menus.one(id)) == never_cleaned
    expect rita.send(Server.results.similarities(id)) == found
    rita.send(Server.studies.delete(seen_study(rita, id)))
  })
}

test "regrouping is refused, and the menu stays, while no sort that counts has a pile" {
  play(() => {
    rita = researcher()
    id = open_study(rita)
    take_part(id, "ann", [], unknown: [0, 1, 2, 3])
    take_part(id, "bo", cars_and_family)
    rita.send(closing(rita, id))
    rita.send(Server.sort_list.leave_out(id, number_of(rita, id, "Cars")))
    expect regrouped(rita, id) fails e and e.message.starts_with("No sort that counts has a pile.")
    expect saved_headings(rita, id) == two_sections("Cars", "Family")

    rita.send(Server.sort_list.put_back_all(id))
    rita.send(Server.sort_list.leave_out_below(id, 1))
    expect listed(rita, id).filter(sort => sort.is_left_out).map(sort => sort.pile_count) == [0]
    expect regrouped(rita, id) == two_sections("Cars", "Family")
  })
}

test "the menu is out of date just while other sorts are left out than it was proposed with" {
  play(() => {
    rita = researcher()
    id = study_with_stuff(rita)
    for number in [1, 2] { rita.send(Server.sort_list.leave_out(id, number)) }
    _ = regrouped(rita, id)
    steps = [
      (Server.sort_list.leave_out(id, 2), false),
      (Server.sort_list.put_back(id, 1), true),
      (Server.sort_list.leave_out(id, 3), true),
      (Server.sort_list.leave_out(id, 1), true),
      (Server.sort_list.put_back(id, 3), false),
    ]
    for (step, has_changed) in steps {
      rita.send(step)
      expect rita.send(Server.menus.one(id)).has_cleaning_changed == has_changed
    }

    for number in [Int.min_value(), 0, 6] {
      expect rita.send(Server.sort_list.leave_out(id, number)) fails e
        and e.message.contains("no such sort")
    }
  })
}

test "a heading isn't used twice when leaving out a sort changes its commonest spelling" {
  plans: List<Plan> = [
    two_piles("TAX", "Help"),
    two_piles("Tax", "Help"),
    [("Tax", [2]), ("Rest", [0, 1, 3])],
  ]
  play(() => {
    rita = researcher()
    id = closed_after(rita, money_cards, [two_piles("TAX", "Help")] + plans)
    expect saved_headings(rita, id) == two_sections("TAX", "Help")
    rita.send(Server.sort_list.leave_out(id, number_of(rita, id, "TAX")))
    offered = rita.send(Server.menus.one(id)).suggestions
    expect offered.get("TAX")?.map(it => (it.heading, it.people)) == [("TAX", 2), ("Rest", 1)]
    expect offered.get("Help")?.map(it => it.heading) == ["Help", "Rest"]
    expect rita.send(Server.menus.choose_heading(id, "Help", "Tax")) fails e
      and e.message.contains("already has that heading")
    expect rita.send(Server.menus.split_off(id, 2)) fails e and e.message.starts_with("Nobody gave")
  })
}

test "of steps that race to leave out every sort, just one is refused" {
  play(() => {
    rita = researcher()
    id = closed_study(rita)
    replies = simulate(
      only: [],
      () => tasks.map_index(3, i => rita.post_call(Server.sort_list.leave_out(id, i + 1))),
    )
    expect replies.map(reply => reply.status()).sorted() == [200, 200, 400]
    expect listed(rita, id).map(sort => sort.is_left_out) == replies.map(it => it.status() == 200)
  })
}
