// What's true of all the saved rows. A new server starts out so, and `State.rules` proves that
// every change keeps it so.
part of state

spec fn State.has_valid_menus(self) -> Bool {
  every id: Text {
    @menu_fits(id) and @has_written_headings(id) and @has_written_merges(id)
  }
}

spec fn State.has_valid_sorts(self) -> Bool {
  every key: (Text, Text) { @sort_fits(key) }
}

// A sort is its participant's, and has cards of a study that has opened and isn't theirs.
spec fn State.sort_fits(self, key: (Text, Text)) -> Bool {
  (study_id, person_id) = key
  stored = @sorts.row(key) else return true
  study = @studies.row(study_id) else return false
  stored.owner == person_id
    and study.stage != :draft
    and study.researcher_id != person_id
    and opened(stored).hand.size == min(study.details.hand_size, study.cards.size)
    and every card in opened(stored).hand { card < study.cards.size }
}

spec fn State.has_written_headings(self, study_id: Text) -> Bool {
  menu = @menus.row(study_id) else return true
  every heading in menu.headings { @was_written(study_id, heading) }
}

// A merged name's heading may go in the menu, even once its writers are left out.
spec fn State.has_written_merges(self, study_id: Text) -> Bool {
  saved = @cleanings.row(study_id) else return true
  @studies.row(study_id)?.stage == :closed and every name: Text {
    if saved.current.is_chosen(name) { @was_written(study_id, name) }
  }
}

// Someone has handed in a sort of this study that has a pile with just this name.
pub spec fn State.was_written(self, study_id: Text, name: Str) -> Bool {
  any person_id: Text {
    @sorts.row((study_id, person_id)) is some(stored) and has_pile_called(opened(stored), name)
  }
}

spec fn has_pile_called(sort: Sort, name: Str) -> Bool {
  sort.is_handed_in and any pile in sort.piles { pile.name == name }
}

pub proof fn new_state_is_valid() {
  claim State {}.has_valid_menus() and State {}.has_valid_sorts()
}
