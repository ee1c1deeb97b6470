// Choosing a participant's cards. Hands that are dealt at random leave many pairs untested, so each
// hand favors the cards and the pairs that have been dealt least.
import random

// Some or all of a hand, without whose it is or how it was sorted. Dealing gets the whole hand, but
// the progress gets a handed-in one without the cards that were set aside. See `access.Reading`.
pub data HandSummary { cards: Set<Size>, is_handed_in: Bool = false }

pub fn deal(card_count: Size, hand_size: Size, earlier: [HandSummary], seed: Int) -> Set<Size> {
  claim result.size == min(hand_size, card_count)
  claim every card in result { card < card_count }

  weights = pair_weights(card_count, earlier)

  // The first of several equally good cards is taken, so shuffling settles ties by chance.
  var rng = random.new(seed), deck: List<Size> = List.filled_by(card_count, card => card)
  rng.shuffle(edit deck)

  var hand = Set<Size>()
  while hand.size < min(hand_size, card_count) {
    held = hand.keys()
    next = deck.filter(card => not hand.has(card)).min_by(card => wear(weights, card, held))
    hand.add(next else panic("a hand is never larger than the deck"))
  }

  hand
}

// Cards are compared by their own weight, then by how many of the held cards they've ever been
// dealt with, and then by the weight of those pairs.
fn wear(weights: [List<Int>], card: Size, held: [Size]) -> (Int, Int, Int) {
  with_held = held.map(other => weights[card][other])
  (weights[card][card], with_held.count(weight => weight > 0), with_held.sum())
}

// The total weight of the hands that have each pair of cards, and on the diagonal, each card. An
// unfinished sort may have been abandoned, so it weighs less.
pub fn pair_weights(card_count: Size, hands: [HandSummary]) -> List<List<Int>> {
  var weights = List.filled(card_count, List.filled(card_count, 0))
  for hand in hands {
    weight = if hand.is_handed_in { 3 } else { 1 }
    for card in hand.cards {
      for other in hand.cards { weights[card][other] += weight }
    }
  }

  weights
}
