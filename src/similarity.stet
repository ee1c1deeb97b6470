// Counting how often each pair of cards shared a pile.
import ../share/card_sort { Sort }
import ../share/pair_tally { Tally }

spec fn counts_for(sort: Sort, a: Int, b: Int) -> Bool {
  sort.is_handed_in
    and sort.hand.has(a)
    and sort.hand.has(b)
    and not sort.set_aside.has(a)
    and not sort.set_aside.has(b)
}

spec fn put_together(sort: Sort, a: Int, b: Int) -> Bool {
  counts_for(sort, a, b) and any pile in sort.piles { pile.cards.has(a) and pile.cards.has(b) }
}

// Someone handed in a card from each list, and set neither aside.
pub spec fn were_tested(sorts: [Sort], cards: [Size], others: [Size]) -> Bool {
  any a in cards {
    any b in others {
      a != b and any sort in sorts { counts_for(sort, a, b) }
    }
  }
}

pub spec fn is_tally_of(tally: Tally, sorts: [Sort], a: Int, b: Int) -> Bool {
  tally.dealt == sorts.count(sort => counts_for(sort, a, b))
    and tally.together == sorts.count(sort => put_together(sort, a, b))
}

// Has a row and a column for each card. The diagonal counts the people who sorted that card.
pub fn tally_pairs(card_count: Size, sorts: [Sort]) -> List<List<Tally>> {
  claim result.size == card_count
  claim every a in 0..card_count {
    result[a].size == card_count
      and every b in 0..card_count { is_tally_of(result[a][b], sorts, a, b) }
  }

  List.filled_by(card_count, card => tally_row(card_count, sorts, card))
}

fn tally_row(card_count: Size, sorts: [Sort], card: Size) -> List<Tally> {
  claim result.size == card_count
  claim every other in 0..card_count { is_tally_of(result[other], sorts, card, other) }

  var row = List.filled(card_count, Tally {})
  for done, sort in sorts {
    invariant row.size == card_count
    invariant every other in 0..card_count { is_tally_of(row[other], sorts[..done], card, other) }

    if sort.is_handed_in and sort.knows(card) { count_sort(edit row, sort, card) }
  }

  row
}

spec fn adds_sort(after: Tally, before: Tally, sort: Sort, a: Int, b: Int) -> Bool {
  after.dealt == before.dealt + Int(counts_for(sort, a, b))
    and after.together == before.together + Int(put_together(sort, a, b))
}

fn count_sort(edit row: List<Tally>, sort: Sort, card: Size) {
  proved require sort.is_handed_in and sort.knows(card)
  claim row.size == (old row).size
  claim every b in 0..row.size { adds_sort(row[b], (old row)[b], sort, card, b) }

  for other in sort.hand {
    invariant row.size == (old row).size
    invariant every b in 0..row.size {
      if _rest.has(b) {
        row[b] == (old row)[b]
      } else {
        adds_sort(row[b], (old row)[b], sort, card, b)
      }
    }

    if sort.set_aside.has(other) { continue }
    row[other].dealt += 1
    if sort.piles.any(pile => pile.cards.has(card) and pile.cards.has(other)) {
      row[other].together += 1
    }
  }
}
