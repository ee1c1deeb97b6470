import ./fixtures { finished }

test "a pair counts only those who were dealt both cards and handed them in" {
  tallies = tally_pairs(5, [
    finished([("Cars", [0, 1]), ("Family", [2])]),
    finished([("Papers", [0]), ("Fines", [1])]),
    finished([("Papers", [0, 3])]),
    Sort { ..finished([("Everything", [0, 1, 2, 3, 4])]), is_handed_in: false },
  ])

  expect tallies[0][1] == Tally { dealt: 2, together: 1 }
  expect tallies[0].map(tally => tally.percent()) == [some(100), some(50), some(0), some(100), none]
  expect tallies[3].map(tally => tally.dealt) == [1, 0, 0, 1, 0]
}
