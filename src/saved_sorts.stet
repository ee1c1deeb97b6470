// Finding a study's sorts, and the words that claims use for them. Only a proof can call a spec
// function, so those that look inside a sort give no code a way in.
part of state

pub spec fn opened(stored: Private<Sort>) -> Sort {
  stored.read(private_rows.read_as(stored.owner)) else never
}

// One for each person who has been dealt a hand in this study.
pub spec fn State.all_sorts_in(self, study_id: Str) -> [Sort] {
  @sorts.entries().filter(entry => entry.0.0 == study_id).map(entry => opened(entry.1))
}

pub spec fn State.handed_in(self, study_id: Str) -> [Sort] {
  @all_sorts_in(study_id).filter(sort => sort.is_handed_in)
}

// Fetching each row by its key saves holding copies of them all at once.
pub fn State.sort_keys(self, study_id: Str) -> List<(Text, Text)> {
  spec wanted = @sorts.entries().filter(entry => entry.0.0 == study_id)
  claim result.size == wanted.size
  claim every at, key in result { identical(@sorts.row(key), some(wanted[at].1)) }

  keys = @sorts.all().under(study_id).keys()

  // The two lists have the same keys, and both are in order.
  prove every key in keys {
    key.0 == study_id and any entry in wanted { entry.0 == key }
  }

  prove every entry in wanted { keys.has(entry.0) }
  proof same_members_sorted(keys, wanted.map(entry => entry.0), (a, b) => a < b)
  keys
}

pub spec fn State.cleaning_of(self, study_id: Str) -> SavedCleaning {
  @cleanings.row(study_id) else SavedCleaning {}
}

// The sorts that count.
pub spec fn State.counted(self, study_id: Str) -> [Sort] {
  cleaning.all_but(@handed_in(study_id), @cleaning_of(study_id).current.left_out)
}

// The same with each merged name written as its heading, and which names are merged or struck.
pub spec fn State.cleaned(self, study_id: Str) -> cleaning.Cleaned {
  @cleaning_of(study_id).current.applied_to(@handed_in(study_id))
}
