import ../share/pair_tally
import ./fixtures { Placing, Plan, cars_and_family, finished, sorts_from }

fn headings_for(card_count: Size, plans: [Plan], agreement: Agreement = 50) -> List<Text> {
  propose(card_count, plans.map(finished), agreement)?.headings else []
}

test "names that differ in case count together, and the commonest spelling is used" {
  names: List<Text> = ["TAXES", "Money", "taxes", "Money", "taxes"]
  plans: List<Plan> = names.map(name => [(name, [0, 1])])
  expect headings_for(2, plans) == ["taxes", "taxes"]
}

test "a name that was pasted with a soft hyphen isn't a second heading" {
  plans: List<Plan> = [[("Taxes", [0])], [("Taxes", [0])], [("Tax\u{ad}es", [1])]]
  expect headings_for(2, plans) == ["Taxes", "Taxes"]
}

test "a name for just those cards beats a commoner one for a heap" {
  heap: Plan = [("Anything", [0, 1, 2, 3, 4, 5])]
  careful: Plan = [("Cars", [0, 1]), ("Family", [2, 3]), ("Tax", [4, 5])]
  expect headings_for(6, [heap, heap, careful], 80)
    == ["Cars", "Cars", "Family", "Family", "Tax", "Tax"]
}

test "a pile isn't marked down for cards that its maker wasn't dealt" {
  sorts = [finished([("Cars", [0, 1])]), finished([("Autos", [0, 1]), ("Fines", [2])])]
  suggestions = naming.suggest(sorts, naming.spellings_in(sorts), [0, 1, 2])
  expect suggestions.map(suggestion => suggestion.heading) == ["Cars", "Autos", "Fines"]
}

test "piles that everyone kept apart stay apart, though one name was given to both" {
  ann: Plan = [("Services", [0, 1]), ("Tax", [2, 3])]
  bo: Plan = [("Vehicles", [0, 1]), ("Services", [2, 3])]
  expect headings_for(4, [ann, bo]) == ["Services", "Services", "Tax", "Tax"]
}

test "of two groups that were kept apart, the one that a name fits better keeps it" {
  ann: Plan = [("Autos", [0, 1]), ("Permits", [2, 3, 4])]
  bo: Plan = [("Permits", [0, 1]), ("Sheds", [2, 3, 4])]
  cy: Plan = [("Permits", [0, 1])]
  expect headings_for(5, [ann, bo, cy]) == ["Permits", "Permits", "Sheds", "Sheds", "Sheds"]
}

test "if a name fits two groups equally well, the one with the first card keeps it" {
  heap: Plan = [("Money", [0, 1, 2, 3])]
  careful: Plan = [("Tax", [0, 3]), ("Benefits", [1, 2])]
  expect headings_for(4, [heap, heap, heap, careful], 80)
    == ["Money", "Benefits", "Benefits", "Money"]
}

test "the group that a name fits better gives way, if the other has no name left" {
  heap: Plan = [("Money", [0, 1, 2, 3, 4])]
  careful: Plan = [("Tax", [0, 1, 2]), ("Money", [3, 4])]
  expect headings_for(5, List.filled(5, heap) + [careful], 90)
    == ["Tax", "Tax", "Tax", "Money", "Money"]
}

test "groups with the same best name are one section, if they weren't always kept apart" {
  never_met: List<Plan> = [[("Cars", [0, 1])], [("Cars", [2, 3])], [("Roads", [2, 3])]]
  expect headings_for(4, never_met) == List.filled(4, Text("Cars"))
  met_once: List<Plan> = [
    [("Cars", [0, 1, 2])],
    [("Cars", [0, 1]), ("Roads", [2])],
    [("Cars", [2])],
  ]
  expect headings_for(3, met_once, 80) == List.filled(3, Text("Cars"))
}

test "a card that nobody sorted goes in the largest section" {
  expect headings_for(5, [[("Tax", [1]), ("Cars", [2, 3]), ("Pets", [4])]])
    == ["Cars", "Tax", "Cars", "Cars", "Pets"]
}

test "a sort that isn't handed in gives no headings" {
  unfinished = Sort { ..finished([("CARS", [0, 1, 2, 3])]), is_handed_in: false }
  expect propose(4, [unfinished], 50) is none
  expect propose(4, [unfinished, unfinished, finished(cars_and_family)], 50)?.headings
    == ["Cars", "Cars", "Family", "Family"]
}

test "any sorts give a menu, whatever order they came in" (
  people: List<List<Placing>>,
  agreement: Agreement,
) {
  sorts = sorts_from(people)
  menu = propose(8, sorts, agreement)
  expect (menu is none) == sorts.is_empty()
  expect menu == propose(8, sorts.reversed(), agreement)
}

test "if everyone agrees, the menu is their sort" (placings: List<Placing>, agreement: Agreement) {
  sorts = sorts_from([placings, placings])
  menu = propose(8, sorts, agreement) else return
  for pile in sorts[0].piles {
    expect pile.cards.all(card => menu.headings[card] == pile.name)
  }
}

test "groups that people always kept apart share a heading only if neither has another" (
  people: List<List<Placing>>,
  agreement: Agreement,
) {
  sorts = sorts_from(people)
  headings = propose(8, sorts, agreement)?.headings else return
  tallies = similarity.tally_pairs(8, sorts)
  groups = clustering.cluster(tallies, agreement)
  piles = sorts.flat_map(sort => sort.piles)

  for group in groups {
    for other in groups {
      if other == group or headings[other[0]] != headings[group[0]] { continue }
      if pair_tally.between(tallies, group, other).percent() != 0 { continue }
      its_piles = piles.filter(pile => pile.cards.any(card => group.has(card)))
      expect its_piles.all(pile => headings.has(pile.name))
    }
  }
}
