// What's known about one pair of cards.

// Of the `dealt` people who had both cards and set neither aside, `together` put them in one pile.
pub data Tally { dealt: Int = 0, together: Int = 0 } where 0 <= together <= dealt

// The pair's similarity, or none if it's untested. Rounding never turns "some" into "nobody" or
// "everybody".
pub fn Tally.percent(self) -> Int? {
  claim (result is none) == (@dealt == 0)
  claim if result is some(percent) {
    (percent * @dealt - 100 * @together).abs() < @dealt
      and (percent == 0) == (@together == 0)
      and (percent == 100) == (@together == @dealt)
  }

  if @dealt == 0 { return none }
  if @together == 0 { return 0 }
  if @together == @dealt { return 100 }
  ((200 * @together + @dealt) / (2 * @dealt)).clamp(1, 99)
}

pub fn Tally.plus(self, other: Tally) -> Tally {
  Tally { dealt: @dealt + other.dealt, together: @together + other.together }
}

// Adds up every pair that has a card from each list. An untested pair adds nothing, so it counts
// neither for nor against.
pub fn between(tallies: [List<Tally>], cards: [Size], others: [Size]) -> Tally {
  claim (result.dealt > 0) == has_tested_pair(tallies, cards, others)

  var total = Tally {}
  for card in cards {
    for other in others {
      if other != card { total = total.plus(tallies[card][other]) }
    }
  }

  total
}

pub spec fn has_tested_pair(tallies: [List<Tally>], cards: [Size], others: [Size]) -> Bool {
  any card in cards {
    any other in others { is_tested(tallies, card, other) }
  }
}

spec fn is_tested(tallies: [List<Tally>], a: Size, b: Size) -> Bool {
  a != b and a < tallies.size and b < tallies[a].size and tallies[a][b].dealt > 0
}

expect Tally { dealt: 3, together: 2 }.percent() == 67
expect Tally { dealt: 3, together: 1 }.percent() == 33
