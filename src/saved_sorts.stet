// Finding a study's sorts, and the words that claims use for them. Only a proof can call a spec
// function, so those that look inside a sort give no code a way in.
part of state

pub spec fn opened(stored: Private<Sort>) -> Sort {
  stored.read(private_rows.read_as(stored.owner)) else never
}

// One for each person who has been dealt a hand in this study.
pub spec fn State.all_sorts_in(self, study_id: Str) -> [Sort] {
  @sorts.entries().filter(entry => entry.0.0 == study_id).map(entry => opened(entry.1))
}

// The sorts that count.
pub spec fn State.handed_in(self, study_id: Str) -> [Sort] {
  @all_sorts_in(study_id).filter(sort => sort.is_handed_in)
}

// They're still private, so this shows nothing of what's in them.
pub fn State.stored_sorts(self, study_id: Str) -> List<Private<Sort>> {
  claim identical(result.map(opened), @all_sorts_in(study_id))

  rows = @sorts.all().under(study_id).to_list()

  // The two lists have the same rows, and both are in the order of their keys.
  spec wanted = @sorts.entries().filter(entry => entry.0.0 == study_id)
  prove every row in rows { row.0.0 == study_id and @sorts.entries().has(row) }
  prove every row in wanted { rows.has(row) }
  proof same_members_sorted(rows, wanted, (a, b) => a.0 < b.0)
  rows.map(row => row.1)
}
