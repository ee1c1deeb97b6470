// Numbering a closed study's sorts. A number comes from what the sorts hold and from nothing else,
// so it can't say who made one or when. They no longer change, so nor does it.
import sha256
import ../share/card_sort { Sort }

// A pile without its id, which the participant's browser chose.
pub data ShownPile { name: Text, cards: List<Size> }

// The order in which cards were placed can follow the deal, which depends on who came earlier. So
// this puts the cards and the piles in the study's order.
pub fn piles_of(sort: Sort) -> List<ShownPile> {
  sort.piles
    .map(pile => ShownPile { name: pile.name, cards: pile.cards.sorted() })
    .sorted_by(pile => pile.cards[0])
}

pub fn set_aside_of(sort: Sort) -> List<Size> { sort.set_aside.keys().sorted() }

// The sorts' positions, with number 1 first. Only sorts that look just the same can tie.
pub fn in_order(sorts: [Sort]) -> List<Size> {
  // Each sort has exactly one number.
  claim is_permutation(result, range_list(0, sorts.size))

  digests = sorts.map(digest_of)
  positions: List<Size> = List.filled_by(sorts.size, at => at)
  positions.sorted_by(at => digests[at][..])
}

// Changing this would renumber the sorts of every study that has closed.
fn digest_of(sort: Sort) -> [u8; 32] {
  var text = ""
  for pile in piles_of(sort) {
    text.add("{pile.name.size}:{pile.name}")
    for card in pile.cards { text.add(",{card}") }
    text.add(";")
  }

  for card in set_aside_of(sort) { text.add("?{card}") }
  sha256.sha256(text)
}
