fn deal_to(people: Int, card_count: Size, hand_size: Size, seed: u32) -> List<HandSummary> {
  var hands = List<HandSummary>()
  for person in 0..people {
    cards = deal(card_count, hand_size, hands, Int(seed) + person)
    hands.push(HandSummary { cards })
  }

  hands
}

type Small = Int where 2 <= it <= 12

test "no card is dealt twice more than another" (
  people: Small,
  cards: Small,
  hand_size: Small,
  seed: u32,
) {
  hands = deal_to(people, cards, hand_size, seed)
  times = List.filled_by(cards, card => hands.count(hand => hand.cards.has(card))).sorted()
  expect times[cards - 1] - times[0] <= 1
}

// Random hands would leave 24 of the 190 pairs untested, on average.
test "eight hands of half the cards leave few pairs untested" {
  weights = pair_weights(20, deal_to(8, 20, 10, u32(each(0..20))))
  expect weights.sum(row => row.count(weight => weight == 0)) / 2 <= 8
}

test "cards that were dealt and never sorted are dealt again first" {
  abandoned = HandSummary { cards: Set.of([0, 1]) }
  finished = HandSummary { cards: Set.of([2, 3]), is_handed_in: true }
  expect deal(4, 2, [abandoned, finished], each(0..8)).keys().sorted() == [0, 1]
}

test "people who are dealt every card get them in different orders" {
  hands = deal_to(2, 10, 10, 1)
  expect hands[0].cards.keys() != hands[1].cards.keys()
}
