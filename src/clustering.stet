// Grouping the cards that people put together. Each card begins alone, and the two groups that are
// most alike are joined, again and again. This is average linkage, with each pair weighted by how
// many people were dealt it.
import ../share/pair_tally { Tally }

// Every card is in a group, and in no other.
pub spec fn has_each_once(groups: [List<Size>], card_count: Int) -> Bool {
  (every card in 0..card_count {
    any group in groups { group.has(card) }
  })
    and every at, group in groups {
      every card in group {
        card < card_count and every earlier in 0..at { not groups[earlier].has(card) }
      }
    }
}

// Two groups are joined only if their cards shared a pile at least `agreement` percent of the time.
pub fn cluster(tallies: [List<Tally>], agreement: Int) -> List<List<Size>> {
  // Every card is in exactly one group, once.
  claim every card in 0..tallies.size { result.sum(group => group.count_of(card)) == 1 }

  // No group is empty, or has anything but the study's cards.
  claim every group in result {
    not group.is_empty() and every card in group { card < tallies.size }
  }

  claim has_each_once(result, tallies.size)

  var groups: List<List<Size>> = List.filled_by(tallies.size, card => [card])

  // This has a row and a column for each group.
  var links: List<List<Tally>> = tallies
  while closest(links) is some((kept, joining)) {
    link = links[kept][joining]
    if link.together * 100 < link.dealt * agreement { break }

    cards = groups.remove(joining)
    groups[kept].append(cards)
    join_links(edit links, kept, joining)
  }

  groups
}

// The two groups that are most alike, with the earlier first, or none if no two have been tested.
fn closest(links: [List<Tally>]) -> (Size, Size)? {
  var best: (Size, Size)? = none, best_link = Tally {}
  for first, row in links {
    for second in first + 1..row.size {
      if is_closer(row[second], best_link) {
        best = (first, second)
        best_link = row[second]
      }
    }
  }

  best
}

// Of two that are equally alike, the one that was tested more is closer.
fn is_closer(link: Tally, other: Tally) -> Bool {
  (link.together * other.dealt, link.dealt) > (other.together * link.dealt, other.dealt)
}

fn join_links(edit links: List<List<Tally>>, kept: Size, joining: Size) {
  joining_row = links.remove(joining)
  for column, link in joining_row { links[kept][column] = links[kept][column].plus(link) }
  for edit row in links {
    link = row.remove(joining)
    row[kept] = row[kept].plus(link)
  }
}
