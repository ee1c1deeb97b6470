import server/scenarios { TestClient }
import ./fixtures { Plan, closed_after, closed_study, money_cards, researcher, two_piles }
import ./main { play }
import ./sort_list { number_of, study_with_stuff }

with scenarios

// Each listed name, and how many people wrote it.
fn writers(owner: TestClient, id: Str, query: Query = Query {}) -> Text {
  rows = owner.send(Server.name_list.page(id, query)).rows
  rows.map(name => "{name.heading} {name.people}").join(", ")
}

test "names are listed with the most writers first, and then alphabetically" {
  plans: List<Plan> = [
    two_piles("Tax", "Éducation"),
    two_piles("Tax", "benefits"),
    two_piles("TAX", "Cash"),
    two_piles("Pay my taxes", "Welfare"),
    two_piles("Duties", "Welfare"),
  ]
  play(() => {
    rita = researcher()
    id = closed_after(rita, money_cards, plans)
    expect writers(rita, id)
      == "Tax 3, Welfare 2, benefits 1, Cash 1, Duties 1, Éducation 1, Pay my taxes 1"
    expect writers(rita, id, Query { page: 2, page_size: 5 }) == "Éducation 1, Pay my taxes 1"
    expect writers(rita, id, Query { search: "TAX" }) == "Tax 3, Pay my taxes 1"
    expect writers(rita, id, Query { search: "tax pay" }) == "Pay my taxes 1"
    expect writers(rita, id, Query { search: "zoo" }) == ""
  })
}

test "only the sorts that count give names" {
  play(() => {
    rita = researcher()
    expect writers(rita, closed_study(rita)) == "Cars 2, Family 2, Money 2, Bills 1, Papers 1"
    id = study_with_stuff(rita)
    rita.send(Server.sort_list.leave_out(id, number_of(rita, id, "Tax")))
    expect writers(rita, id) == "Benefits 2, stuff 2, Tax 2"
    rita.send(Server.sort_list.leave_out_below(id, 2))
    expect writers(rita, id) == "Benefits 2, Tax 2"
  })
}
