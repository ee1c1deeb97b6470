import server/scenarios { TestClient, kill, start }
import ./fixtures {
  Plan, closed_after, closed_study, listed, money_cards, number_of, offered, regrouped, researcher,
  saved_headings, study_with_other, study_with_split_vote, study_with_stuff, two_piles,
  two_sections, writers,
}
import ./main { play }
import ./menus
import ./results
import ./sort_list

with scenarios

test "names are listed with the most writers first, and then alphabetically" {
  plans: List<Plan> = [
    two_piles("Tax", "Éducation"),
    two_piles("Tax", "benefits"),
    two_piles("TAX", "Cash"),
    two_piles("Pay my taxes", "Welfare"),
    two_piles("Duties", "Welfare"),
  ]
  play(() => {
    rita = researcher()
    id = closed_after(rita, money_cards, plans)
    expect writers(rita, id)
      == "Tax 3, Welfare 2, benefits 1, Cash 1, Duties 1, Éducation 1, Pay my taxes 1"
    expect writers(rita, id, Query { page: 2, page_size: 5 }) == "Éducation 1, Pay my taxes 1"
    expect writers(rita, id, Query { search: "TAX" }) == "Tax 3, Pay my taxes 1"
    expect writers(rita, id, Query { search: "tax pay" }) == "Pay my taxes 1"
    expect writers(rita, id, Query { search: "zoo" }) == ""
  })
}

test "only the sorts that count give names" {
  play(() => {
    rita = researcher()
    expect writers(rita, closed_study(rita)) == "Cars 2, Family 2, Money 2, Bills 1, Papers 1"
    id = study_with_stuff(rita)
    rita.send(Server.sort_list.leave_out(id, number_of(rita, id, "Tax")))
    expect writers(rita, id) == "Benefits 2, stuff 2, Tax 2"
    rita.send(Server.sort_list.leave_out_below(id, 2))
    expect writers(rita, id) == "Benefits 2, Tax 2"
  })
}

test "merged names win the vote that they split, until they're separated" {
  play(() => {
    rita = researcher()
    id = study_with_split_vote(rita)
    (never_cleaned, found) =
      (rita.send(Server.menus.one(id)), rita.send(Server.results.similarities(id)))
    expect never_cleaned.headings == two_sections("Money", "Benefits")

    rita.send(Server.name_list.merge(id, ["Tax", "Taxes"], "Taxes"))
    kill()
    start([])
    expect saved_headings(rita, id) == never_cleaned.headings
    expect regrouped(rita, id) == two_sections("Taxes", "Benefits")
    expect offered(rita, id, "Taxes") == "Taxes 4, Money 3"
    expect rita.send(Server.menus.choose_heading(id, "Benefits", "Tax")) fails e
      and e.message.contains("listed under Names")
    expect rita.send(Server.results.similarities(id)) == found

    rita.send(Server.name_list.separate(id, "Taxes"))
    expect rita.send(Server.menus.one(id)).has_cleaning_changed
    _ = regrouped(rita, id)
    expect rita.send(Server.menus.one(id)) == never_cleaned
  })
}

test "someone who wrote two members counts once, and the heading outlasts its only writer" {
  torn: Plan = [("Tax", [0]), ("Taxes", [1]), ("Benefits", [2, 3])]
  play(() => {
    rita = researcher()
    id = closed_after(rita, money_cards, [two_piles("Tax", "Benefits"), torn])
    as_written = listed(rita, id)
    rita.send(Server.name_list.merge(id, ["Tax", "Taxes"], "Taxes"))
    expect writers(rita, id) == "Benefits 2, Taxes 2" and offered(rita, id, "Tax") == "Taxes 2"
    expect rita.send(Server.results.similarities(id)).tallies[0][1].percent() == 50
    expect listed(rita, id) == as_written

    rita.send(Server.sort_list.leave_out(id, number_of(rita, id, "Taxes")))
    expect regrouped(rita, id) == two_sections("Taxes", "Benefits")
  })
}

test "two groups don't share a merged name" {
  plans = ["Cash", "Cash", "Benefits"].map(name => two_piles("Money", name))
  play(() => {
    rita = researcher()
    id = closed_after(rita, money_cards, plans)
    rita.send(Server.name_list.merge(id, ["Money", "Cash"], "Money"))

    // The menu still has "Cash", so the merged name is in use twice.
    expect offered(rita, id, "Cash") == "Benefits 1"
    expect regrouped(rita, id) == two_sections("Money", "Benefits")
  })
}

test "a merged name is in use while any member is a heading, and only that section can take it" {
  play(() => {
    rita = researcher()
    id = study_with_split_vote(rita)
    rita.send(Server.name_list.merge(id, ["Money", "Tax", "Taxes"], "Tax"))
    expect rita.send(Server.menus.choose_heading(id, "Benefits", "Tax")) fails e
      and e.message.contains("already has that heading")
    expect rita.send(Server.menus.split_off(id, 0)) fails e and e.message.starts_with("Nobody gave")
    rita.send(Server.menus.choose_heading(id, "Money", "Tax"))
    expect saved_headings(rita, id) == two_sections("Tax", "Benefits")
  })
}

test "a merge brings every member and spelling, even of sorts that are left out" {
  plans = ["Tax", "Tax", "TAX", "Taxes", "Revenue", "Duty"].map(name => two_piles(name, "Help"))
  play(() => {
    rita = researcher()
    id = closed_after(rita, money_cards, plans)
    rita.send(Server.sort_list.leave_out(id, number_of(rita, id, "TAX")))
    rita.send(Server.name_list.merge(id, ["Tax", "Taxes"], "Taxes"))
    rita.send(Server.name_list.merge(id, ["Taxes", "Revenue"], "Revenue"))
    rita.send(Server.sort_list.put_back_all(id))
    expect rita.send(Server.name_list.page(id, Query { search: "taxes" })).rows
      == [ListedName { heading: "Revenue", people: 5, members: ["Tax", "Taxes"], is_struck: false }]

    refusals = [
      (Server.name_list.merge(id, ["Duty", "Tax"], "Duty"), "no longer in the list"),
      (Server.name_list.merge(id, ["Duty", "Levy"], "Levy"), "no longer in the list"),
      (Server.name_list.merge(id, ["Duty", "Revenue"], "Help"), "one of these names"),
      (Server.name_list.merge(id, [], "Duty"), "one of these names"),
      (Server.name_list.merge(id, ["Duty", "Duty"], "Duty"), "two or more"),
      (Server.name_list.separate(id, "Taxes"), "no longer a merged name"),
    ]
    for (call, reason) in refusals {
      expect rita.send(call) fails e and e.message.contains(reason)
    }

    rita.send(Server.name_list.separate(id, "Revenue"))
    expect writers(rita, id) == "Help 6, Tax 3, Duty 1, Revenue 1, Taxes 1"
    expect not rita.send(Server.menus.one(id)).has_cleaning_changed
  })
}

test "a struck name isn't used, unless a group has no other" {
  play(() => {
    rita = researcher()
    id = study_with_other(rita)
    (never_cleaned, found) =
      (rita.send(Server.menus.one(id)), rita.send(Server.results.similarities(id)))
    rita.send(Server.name_list.set_struck(id, "Other", true))
    kill()
    start([])
    menu = rita.send(Server.menus.one(id))
    expect menu.headings == two_sections("Tax", "Other") and menu.struck_headings == ["Other"]
    expect menu.has_cleaning_changed

    expect regrouped(rita, id) == two_sections("Tax", "Benefits")
    expect rita.send(Server.results.similarities(id)) == found
    expect offered(rita, id, "Benefits") == "Benefits 2"
    refusals = [
      (Server.menus.choose_heading(id, "Benefits", "Other"), "is struck"),
      (Server.name_list.merge(id, ["Other", "Benefits"], "Benefits"), "is struck"),
      (Server.menus.split_off(id, 2), "Nobody gave this card a name"),
      (Server.name_list.set_struck(id, "Misc", true), "no longer in the list"),
    ]
    for (call, reason) in refusals {
      expect rita.send(call) fails e and e.message.contains(reason)
    }

    rita.send(Server.name_list.set_struck(id, "Benefits", true))
    expect regrouped(rita, id) == two_sections("Tax", "Other")
    expect rita.send(Server.menus.one(id)).struck_headings == ["Other"]
    expect offered(rita, id, "Other") == "Other 3"

    for name in ["Other", "Benefits"] { rita.send(Server.name_list.set_struck(id, name, false)) }
    _ = regrouped(rita, id)
    expect rita.send(Server.menus.one(id)) == never_cleaned
  })
}

test "a strike covers every member and spelling, and stands while their writers are left out" {
  plans = ["Misc", "Misc", "OTHER", "Other", "Benefits"].map(name => two_piles("Tax", name))
  play(() => {
    rita = researcher()
    id = closed_after(rita, money_cards, plans)
    rita.send(Server.sort_list.leave_out(id, number_of(rita, id, "OTHER")))
    rita.send(Server.name_list.set_struck(id, "Other", true))
    rita.send(Server.sort_list.put_back_all(id))
    rita.send(Server.sort_list.leave_out(id, number_of(rita, id, "Other")))
    expect offered(rita, id, "Misc") == "Misc 2, Benefits 1"

    rita.send(Server.name_list.set_struck(id, "OTHER", false))
    rita.send(Server.name_list.merge(id, ["Misc", "OTHER"], "OTHER"))
    rita.send(Server.name_list.set_struck(id, "OTHER", true))
    expect rita.send(Server.menus.one(id)).struck_headings == ["Misc"]
    expect rita.send(Server.name_list.separate(id, "OTHER")) fails e
      and e.message.contains("is struck")
    rita.send(Server.sort_list.leave_out(id, number_of(rita, id, "OTHER")))
    expect regrouped(rita, id) == two_sections("Tax", "Benefits")
  })
}
