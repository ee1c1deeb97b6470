// What a researcher has done to clean a closed study's results. The sorts themselves never change,
// so the cleaning is applied to copies of them whenever results are worked out.

pub data Cleaning {
  // Positions among the study's handed-in sorts. They follow the accounts, so they're never sent.
  left_out: Set<Size> = Set(),
}

pub data SavedCleaning {
  current: Cleaning = Cleaning {},
  proposed_with: Cleaning = Cleaning {},  // as it was when the menu was last proposed
  recounts: Int = 0,                      // how often `left_out` has changed
}

pub spec fn all_but<T: Copy + Owned>(items: [T], left_out: Set<Size>) -> [T] {
  range_list(0, items.size).filter(at => not left_out.has(at)).map(at => items[at])
}

// Takes something of each handed-in sort, in the order that they're saved in.
pub fn Cleaning.counted<T: Copy + Owned>(self, take handed_in: List<T>) -> List<T> {
  claim identical(result, all_but(old handed_in, @left_out))

  var kept = List<T>()
  for at, item in take handed_in {
    if not @left_out.has(at) { kept.push(item) }
  }

  kept
}
