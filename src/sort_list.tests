import test_tabs { BrowserTab, css }
import server/scenarios { TestClient, kill, start }
import ./fixtures {
  cars_and_family, closed_study, closing, dealt_in, lay_out, open_study, researcher, take_part,
}
import ./main { play }
import ./sorting

with scenarios

pub fn listed(owner: TestClient, id: Str, query: Query = Query {}) -> List<ListedSort> {
  owner.send(Server.sort_list.page(id, query)).rows
}

test "only the sorts that are handed in are listed, as they were written" {
  play(() => {
    rita = researcher()
    id = open_study(rita)
    take_part(id, "ann", [("family", [3, 2]), ("Cars", [1, 0])])
    take_part(id, "bo", cars_and_family).send(Server.sorting.take_back(id))
    lay_out(dealt_in(id, "cy"), id, cars_and_family)
    rita.send(closing(rita, id))
    piles = [ShownPile { name: "Cars", cards: [0, 1] }, ShownPile { name: "family", cards: [2, 3] }]
    expect listed(rita, id) == [ListedSort { number: 1, pile_count: 2, piles }]
  })
}

// Every third person makes one pile, and the rest make two.
fn twenty_sorts(owner: TestClient) -> Text {
  id = open_study(owner)
  for person in 0..20 {
    name = person.zero_pad(2)
    take_part(
      id,
      "person{name}",
      if person % 3 == 0 {
        [(name, [0, 1, 2, 3])]
      } else {
        [(name, [0, 1]), ("{name} too", [2, 3])]
      },
    )
  }

  owner.send(closing(owner, id))
  id
}

test "sorts are numbered in no order that people came in, and keep their numbers" {
  play(() => {
    rita = researcher()
    id = twenty_sorts(rita)
    sorts = listed(rita, id)
    expect sorts.map(sort => sort.number) == List.filled_by(20, at => at + 1)
    people = sorts.map(sort => sort.piles[0].name)
    expect people.sorted() == List.filled_by(20, person => person.zero_pad(2))
    expect people != people.sorted() and people != people.sorted().reversed()

    (one, two) = (sorts.filter(it => it.pile_count == 1), sorts.filter(it => it.pile_count == 2))
    expect listed(rita, id, Query { sort: "pile_count" }) == one + two
    expect listed(rita, id, Query { sort: "-pile_count" }) == two + one
    expect listed(rita, id, Query { sort: "-number" }) == sorts.reversed()
    expect listed(rita, id, Query { page: 3, page_size: 8 }) == sorts[16..]

    kill()
    start([])
    expect listed(rita, id) == sorts
  })
}

test "the page lists each sort's piles, and orders the sorts by how many they have" with test_tabs {
  play(() => {
    rita = researcher()
    tab = rita.open_tab("/studies/{closed_study(rita)}")
    tab.click("Sorts")
    expect tab.texts(css("td:nth-child(1)")) == ["1", "2", "3"]
    tab.click("Piles")
    expect tab.texts(css("td:nth-child(2)")) == ["2", "3", "3"]
    expect tab.texts(css("tbody tr:first-child :is(dt, dd)"))
      == ["Papers", "License · Birth · Marriage", "Money", "Parking · Tax"]
  })
}
