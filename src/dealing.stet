// Choosing a participant's cards. Hands that are dealt at random leave many pairs untested, so each
// hand favors the cards and the pairs that have been dealt least.
import random

// What someone was dealt, without who they are or how they sorted it.
pub data Hand { cards: Set<Size>, is_handed_in: Bool = false }

pub fn deal(card_count: Size, hand_size: Size, earlier: [Hand], seed: Int) -> Set<Size> {
  claim result.size == min(hand_size, card_count)
  claim every card in result { card < card_count }

  dealt = times_dealt(card_count, earlier)

  // The first of several equally good cards is taken, so shuffling settles ties by chance.
  var rng = random.new(seed), deck: List<Size> = List.filled_by(card_count, card => card)
  rng.shuffle(edit deck)

  var hand = Set<Size>()
  while hand.size < min(hand_size, card_count) {
    held = hand.keys()
    next = deck.filter(card => not hand.has(card)).min_by(card => wear(dealt, card, held))
    hand.add(next else panic("a hand is never larger than the deck"))
  }

  hand
}

// Cards are compared by how often they've been dealt, then by how many of the held cards they've
// ever been dealt with, and then by how often.
fn wear(dealt: [List<Int>], card: Size, held: [Size]) -> (Int, Int, Int) {
  meetings = held.map(other => dealt[card][other])
  (dealt[card][card], meetings.count(times => times > 0), meetings.sum())
}

// How often each card has been dealt with each other one, and on the diagonal, at all. An
// unfinished sort may have been abandoned, so it weighs less.
pub fn times_dealt(card_count: Size, hands: [Hand]) -> List<List<Int>> {
  var dealt = List.filled(card_count, List.filled(card_count, 0))
  for hand in hands {
    weight = if hand.is_handed_in { 3 } else { 1 }
    for card in hand.cards {
      for other in hand.cards { dealt[card][other] += weight }
    }
  }

  dealt
}
