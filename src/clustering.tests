import ../share/pair_tally { between }
import ./fixtures { Placing, finished, sorts_from }
import ./similarity { tally_pairs }

test "an untested pair doesn't keep two cards apart, and a pair at 0% does" {
  sorts = [finished([("A", [0, 1])]), finished([("B", [1, 2])])]
  expect cluster(tally_pairs(4, sorts), 100) == [[0, 1, 2], [3]]
  apart = finished([("C", [0]), ("D", [2])])
  expect cluster(tally_pairs(4, sorts + [apart]), 100) == [[0, 1], [2], [3]]
}

test "cards are joined at exactly the agreement that's asked for" {
  tallies = tally_pairs(2, [finished([("A", [0, 1])]), finished([("B", [0]), ("C", [1])])])
  expect cluster(tallies, 50) == [[0, 1]] and cluster(tallies, 51) == [[0], [1]]
}

test "the groups are those of a slow, plain version" (people: List<List<Placing>>) {
  (tallies, agreement) = (tally_pairs(8, sorts_from(people)), each(20, 50))
  var groups: List<List<Size>> = List.filled_by(8, card => [card])
  loop {
    var choices = List<(Int, Int, Size, Size)>()
    for b in 0..groups.size {
      for a in 0..b {
        Tally { dealt, together } = between(tallies, groups[a], groups[b])
        if dealt > 0 and 100 * together / dealt >= agreement {
          choices.push((-1_000_000_000_000 * together / dealt, -dealt, a, b))
        }
      }
    }

    (_, _, first, second) = choices.min() else break
    moved = groups.remove(second)
    groups[first].append(moved)
  }

  expect cluster(tallies, agreement) == groups
}
