import ./fixtures { Placing, finished, sorts_from }

fn as_listed(sorts: [Sort]) -> List<List<ShownPile>> {
  in_order(sorts).map(at => piles_of(sorts[at]))
}

test "the list is the same whatever order the sorts, the piles and the cards came in" (
  people: List<List<Placing>>,
  cut: Size,
) {
  sorts = sorts_from(people)
  middle = cut % (sorts.size + 1)
  shuffled = (sorts[middle..].reversed() + sorts[..middle]).map(sort => {
    finished(sort.piles.reversed().map(pile => (Text(pile.name), pile.cards.reversed())))
  })

  expect as_listed(shuffled) == as_listed(sorts)
  expect in_order(sorts).sorted() == List.filled_by(sorts.size, at => Size(at))
}

// The answer was worked out with Python's hashlib.
test "a new release gives sorts the numbers that they had" {
  sorts = List.filled_by(8, n => finished([("Été {n}", [3, 1]), ("Tax", [n + 4, 0])]))
  expect in_order(sorts) == [3, 7, 1, 5, 2, 4, 0, 6]
}
