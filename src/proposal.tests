import ../share/pair_tally
import ./fixtures { OneOfEight, Placing, Plan, also_dealt, cars_and_family, finished, sorts_from }

fn headings_for(
  card_count: Size,
  plans: [Plan],
  agreement: Agreement = 50,
  struck: List<Text> = [],
) -> List<Text> {
  propose(card_count, plans.map(finished), agreement, Set.of(struck))?.headings else []
}

test "names that differ in case count together, and the commonest spelling is used" {
  names: List<Text> = ["TAXES", "Money", "taxes", "Money", "taxes"]
  plans: List<Plan> = names.map(name => [(name, [0, 1])])
  expect headings_for(2, plans) == ["taxes", "taxes"]
}

test "a name that was pasted with a soft hyphen isn't a second heading" {
  plans: List<Plan> = [[("Taxes", [0])], [("Taxes", [0])], [("Tax\u{ad}es", [1])]]
  expect headings_for(2, plans) == ["Taxes", "Taxes"]
}

test "a name for just those cards beats a commoner one for a heap" {
  heap: Plan = [("Anything", [0, 1, 2, 3, 4, 5])]
  careful: Plan = [("Cars", [0, 1]), ("Family", [2, 3]), ("Tax", [4, 5])]
  expect headings_for(6, [heap, heap, careful], 80)
    == ["Cars", "Cars", "Family", "Family", "Tax", "Tax"]
}

test "a pile isn't marked down for cards that its maker wasn't dealt" {
  sorts = [finished([("Cars", [0, 1])]), finished([("Autos", [0, 1]), ("Fines", [2])])]
  suggestions = naming.suggest(sorts, naming.spellings_in(sorts), [0, 1, 2])
  expect suggestions.map(suggestion => suggestion.heading) == ["Cars", "Autos", "Fines"]
}

test "a pile isn't marked down for cards that its maker set aside" {
  sorts = [
    also_dealt(finished([("Cars", [0, 1])]), [2]),
    finished([("Autos", [0, 1]), ("Fines", [2])]),
  ]
  suggestions = naming.suggest(sorts, naming.spellings_in(sorts), [0, 1, 2])
  expect suggestions.map(it => (it.heading, it.score))
    == [("Cars", 2000), ("Autos", 1333), ("Fines", 333)]
}

test "cards that are set aside give the table, the scores and the menu of cards that weren't dealt" (
  people: List<(List<Placing>, List<OneOfEight>)>,
  section: List<OneOfEight>,
  agreement: Agreement,
) {
  never_dealt = sorts_from(people.map(person => copy person.0))
  sorts = people.map(((placings, unknown)) => {
    also_dealt(sorts_from([placings]).first() else finished([]), unknown.map(card => Size(card)))
  })

  cards = Set.of(section.map(card => Size(card))).keys()
  expect similarity.tally_pairs(8, sorts) == similarity.tally_pairs(8, never_dealt)
  expect naming.suggest(sorts, naming.spellings_in(sorts), cards)
    == naming.suggest(never_dealt, naming.spellings_in(never_dealt), cards)
  expect propose(8, sorts, agreement) == propose(8, never_dealt, agreement)
}

test "piles that everyone kept apart stay apart, though one name was given to both" {
  ann: Plan = [("Services", [0, 1]), ("Tax", [2, 3])]
  bo: Plan = [("Vehicles", [0, 1]), ("Services", [2, 3])]
  expect headings_for(4, [ann, bo]) == ["Services", "Services", "Tax", "Tax"]
}

test "of two groups that were kept apart, the one that a name fits better keeps it" {
  ann: Plan = [("Autos", [0, 1]), ("Permits", [2, 3, 4])]
  bo: Plan = [("Permits", [0, 1]), ("Sheds", [2, 3, 4])]
  cy: Plan = [("Permits", [0, 1])]
  expect headings_for(5, [ann, bo, cy]) == ["Permits", "Permits", "Sheds", "Sheds", "Sheds"]
}

test "if a name fits two groups equally well, the one with the first card keeps it" {
  heap: Plan = [("Money", [0, 1, 2, 3])]
  careful: Plan = [("Tax", [0, 3]), ("Benefits", [1, 2])]
  expect headings_for(4, [heap, heap, heap, careful], 80)
    == ["Money", "Benefits", "Benefits", "Money"]
}

test "the group that a name fits better gives way, if the other has no name left" {
  heap: Plan = [("Money", [0, 1, 2, 3, 4])]
  careful: Plan = [("Tax", [0, 1, 2]), ("Money", [3, 4])]
  expect headings_for(5, List.filled(5, heap) + [careful], 90)
    == ["Tax", "Tax", "Tax", "Money", "Money"]
}

// The last card never shared a pile with the benefits, which still have "Money" at its turn.
test "groups take turns from the worst fit, so one may give way to another that then gives way" {
  heap: Plan = [("Money", [0, 1, 2, 3, 4])]
  others: List<Plan> = [
    [("Money", [0, 1, 2, 5]), ("Benefits", [3, 4])],
    [("Tax", [0, 1, 2]), ("Fines", [5])],
    [("Money", [5])],
  ]
  expect headings_for(6, List.filled(3, heap) + others, 90)
    == ["Money", "Money", "Money", "Benefits", "Benefits", "Fines"]
}

test "a group doesn't give way to a struck name, unless all of its names are struck" {
  heap: Plan = [("Money", [0, 1, 2, 3])]
  plans = List.filled(5, heap) + [[("Tax", [0, 1]), ("Other", [2, 3])]]
  expect headings_for(4, plans, 90) == ["Money", "Money", "Other", "Other"]
  expect headings_for(4, plans, 90, ["Other"]) == ["Tax", "Tax", "Money", "Money"]
  expect headings_for(4, plans, 90, ["Other", "Tax"]) == List.filled(4, Text("Money"))
  expect headings_for(4, plans, 90, ["Other", "Money"]) == ["Tax", "Tax", "Money", "Money"]
  expect headings_for(4, plans, 90, ["Other", "Money", "Tax"]) == headings_for(4, plans, 90)
}

test "groups with the same best name are one section, if they never met or one is a lone card" {
  never_met: List<Plan> = [[("Cars", [0, 1])], [("Cars", [2, 3])], [("Roads", [2, 3])]]
  expect headings_for(4, never_met) == List.filled(4, Text("Cars"))
  met_once: List<Plan> = [
    [("Cars", [0, 1, 2])],
    [("Cars", [0, 1]), ("Roads", [2])],
    [("Cars", [2])],
  ]
  expect headings_for(3, met_once, 80) == List.filled(3, Text("Cars"))
}

test "a card that nobody sorted goes in the largest section" {
  expect headings_for(5, [[("Tax", [1]), ("Cars", [2, 3]), ("Pets", [4])]])
    == ["Cars", "Tax", "Cars", "Cars", "Pets"]
}

test "a sort that isn't handed in gives no headings" {
  unfinished = Sort { ..finished([("CARS", [0, 1, 2, 3])]), is_handed_in: false }
  expect propose(4, [unfinished], 50) is none
  expect propose(4, [unfinished, unfinished, finished(cars_and_family)], 50)?.headings
    == ["Cars", "Cars", "Family", "Family"]
}

test "any sorts give a menu, whatever order they came in" (
  people: List<List<Placing>>,
  agreement: Agreement,
) {
  sorts = sorts_from(people)
  menu = propose(8, sorts, agreement)
  expect (menu is none) == sorts.is_empty()
  expect menu == propose(8, sorts.reversed(), agreement)
}

test "if everyone agrees, the menu is their sort" (placings: List<Placing>, agreement: Agreement) {
  sorts = sorts_from([placings, placings])
  menu = propose(8, sorts, agreement) else return
  for pile in sorts[0].piles {
    expect pile.cards.all(card => menu.headings[card] == pile.name)
  }
}

test "groups that people always kept apart share a heading only if neither has another" (
  people: List<List<Placing>>,
  agreement: Agreement,
) {
  sorts = sorts_from(people)
  headings = propose(8, sorts, agreement)?.headings else return
  tallies = similarity.tally_pairs(8, sorts)
  groups = clustering.cluster(tallies, agreement)
  piles = sorts.flat_map(sort => sort.piles)

  for group in groups {
    for other in groups {
      if other == group or headings[other[0]] != headings[group[0]] { continue }
      if pair_tally.between(tallies, group, other).percent() != 0 { continue }
      its_piles = piles.filter(pile => pile.cards.any(card => group.has(card)))
      expect its_piles.all(pile => headings.has(pile.name))
    }
  }
}

const four_topics: Plan = [
  ("Tax", [0, 1, 2]),
  ("Benefits", [3, 4]),
  ("Cars", [5, 6]),
  ("Pets", [7]),
]

// What one person does with a topic's cards.
type Treatment = own_pile | in_money | in_services | not_dealt
type Sorter = [Treatment; 4]

fn plan_of(sorter: Sorter) -> Plan {
  var plan: Plan = [("Money", []), ("Services", [])]
  for at, topic in four_topics {
    match sorter[at] {
      :own_pile => plan.push(topic)
      :in_money => plan[0].1.extend(topic.1)
      :in_services => plan[1].1.extend(topic.1)
      :not_dealt => {}
    }
  }

  plan.filter(((_, held)) => not held.is_empty())
}

// This goes by the piles themselves, and not by the table.
fn need_two_headings(sorts: [Sort], group: [Size], other: [Size]) -> Bool {
  were_tested = sorts.any(sort => {
    group.any(card => sort.hand.has(card)) and other.any(card => sort.hand.has(card))
  })

  shared_a_pile = sorts.flat_map(sort => sort.piles).any(pile => {
    group.any(card => pile.cards.has(card)) and other.any(card => pile.cards.has(card))
  })

  if group.size == 1 or other.size == 1 { were_tested and not shared_a_pile } else { were_tested }
}

test "a group gives up its best name only to be told apart, and then takes the best that's free" (
  sorters: List<Sorter>,
) {
  sorts = sorters.map(plan_of).filter(plan => not plan.is_empty()).map(finished)
  agreement = each(40, 70, 100)
  headings = propose(8, sorts, agreement)?.headings else return
  groups = clustering.cluster(similarity.tally_pairs(8, sorts), agreement)
  choices = groups.map(group => naming.suggest(sorts, naming.spellings_in(sorts), group))
  sorted_cards = sorts.flat_map(sort => sort.hand.keys())

  for at, group in groups {
    best = choices[at].first() else continue
    heading = headings[group[0]]
    var has_rival = false
    for other_at, other in groups {
      if other_at == at or not need_two_headings(sorts, group, other) { continue }
      rival = choices[other_at][0]
      if rival.heading != best.heading { continue }
      has_rival = true

      // If it fits less, or its rival didn't give way, it keeps the name only for want of another.
      fits_less = best.score < rival.score or (best.score == rival.score and at > other_at)
      if heading == best.heading and (fits_less or headings[other[0]] == heading) {
        expect choices[at].all(choice => headings.has(choice.heading))
      }
    }

    if heading == best.heading { continue }
    expect has_rival
    expect sorted_cards.all(card => headings[card] != heading or group.has(card))
    rank = choices[at].find_where(choice => choice.heading == heading) else panic("not its name")
    expect choices[at][..rank].all(choice => headings.has(choice.heading))
  }
}
