import ./fixtures { also_dealt, finished }

test "a pair counts only those who were dealt both cards and handed them in" {
  tallies = tally_pairs(5, [
    finished([("Cars", [0, 1]), ("Family", [2])]),
    finished([("Papers", [0]), ("Fines", [1])]),
    finished([("Papers", [0, 3])]),
    Sort { ..finished([("Everything", [0, 1, 2, 3, 4])]), is_handed_in: false },
  ])

  expect tallies[0][1] == Tally { dealt: 2, together: 1 }
  expect tallies[0].map(tally => tally.percent()) == [some(100), some(50), some(0), some(100), none]
  expect tallies[3].map(tally => tally.dealt) == [1, 0, 0, 1, 0]
}

test "a card that's set aside counts neither for nor against a pair" {
  tallies = tally_pairs(4, [
    finished([("Tax", [0, 1, 2])]),
    also_dealt(finished([("Tax", [0, 1])]), [2, 3]),
    also_dealt(finished([]), [0, 1, 2, 3]),
  ])

  expect tallies[0].map(it => (it.together, it.dealt)) == [(2, 2), (2, 2), (1, 1), (0, 0)]
  expect tallies[3].all(tally => tally.percent() is none)
}
