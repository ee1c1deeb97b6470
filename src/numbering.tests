import ./fixtures { Placing, also_dealt, finished, sorts_from }

fn as_listed(sorts: [Sort]) -> List<List<ShownPile>> {
  in_order(sorts).map(at => piles_of(sorts[at]))
}

test "the list is the same whatever order the sorts, the piles and the cards came in" (
  people: List<List<Placing>>,
  cut: Size,
) {
  sorts = sorts_from(people)
  middle = cut % (sorts.size + 1)
  shuffled = (sorts[middle..].reversed() + sorts[..middle]).map(sort => {
    finished(sort.piles.reversed().map(pile => (Text(pile.name), pile.cards.reversed())))
  })

  expect as_listed(shuffled) == as_listed(sorts)
  expect in_order(sorts).sorted() == List.filled_by(sorts.size, at => Size(at))
}

test "sorts that differ only in what's set aside aren't numbered in the order that they came" {
  unknowns: List<List<Size>> = [[], [2], [3], [2, 3], [23]]
  sorts = unknowns.map(unknown => also_dealt(finished([("Tax", [0, 1])]), unknown))
  shuffled = unknowns.reversed().map(it => also_dealt(finished([("Tax", [0, 1])]), it.reversed()))
  expect in_order(shuffled).map(at => set_aside_of(shuffled[at]))
    == in_order(sorts).map(at => set_aside_of(sorts[at]))
}

// The answer was worked out with Python's hashlib.
test "a new release gives sorts the numbers that they had" {
  sorts = List.filled_by(8, n => finished([("Été {n}", [3, 1]), ("Tax", [n + 4, 0])]))
  expect in_order(sorts) == [3, 7, 1, 5, 2, 4, 0, 6]
  with_unknowns = List.filled_by(8, n => also_dealt(finished([("Tax", [0, 1])]), [n + 3, 2]))
  expect in_order(with_unknowns) == [7, 1, 2, 0, 6, 3, 5, 4]
}
