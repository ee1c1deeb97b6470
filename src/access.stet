// Who may see and do what. Queries and mutations get their rows from these functions, and don't
// test the user themselves.
import calls
import server/backend { Staff, Tx, User }
import server/members { Members }
import server/private_rows
import ../share/card_sort { Sort }
import ../share/site_menu { Menu }
import ./cleaning { Cleaning, SavedCleaning }
import ./dealing { HandSummary }
import ./naming
import ./roles { Role }
import ./state { State }
import ./study { Study }

// ## Researchers

pub fn check_researcher(user: User) {
  claim succeeds == (user.role >= Role.researcher.rank())

  if user.role < Role.researcher.rank() { fail calls.forbidden("That's only for researchers.") }
}

// The user's studies and their ids, newest first.
pub fn own_studies(db: State, user: User) -> List<(Text, Study)> {
  check_researcher(user)
  db.studies.all().reversed().to_list().filter(((_, study)) => study.researcher_id == user.id)
}

const no_such_study = "There's no such study. It may have been deleted."

pub spec fn is_researcher_of(db: State, user: User, id: Str) -> Bool {
  user.role >= Role.researcher.rank() and db.studies.row(id)?.researcher_id == user.id
}

pub fn own_study(db: State, user: User, id: Str) -> Study {
  claim succeeds == is_researcher_of(db, user, id)
  claim if succeeds {
    result.researcher_id == user.id and db.studies.row(id) == result
  }

  check_researcher(user)
  if db.studies.get(id) is some(study) and study.researcher_id == user.id { return study }
  fail calls.not_found(no_such_study)
}

pub fn own_draft(db: State, user: User, id: Str) -> Study {
  study = own_study(db, user, id)
  if study.stage != :draft {
    fail calls.invalid("This study has already been opened, so it can't be changed.")
  }

  study
}

pub spec fn may_see_results(db: State, user: User, id: Str) -> Bool {
  is_researcher_of(db, user, id) and db.studies.row(id)?.stage == :closed
}

fn own_closed_study(db: State, user: User, id: Str) -> Study {
  study = own_study(db, user, id)
  if study.stage != :closed {
    fail calls.forbidden("The results are hidden until the study closes.")
  }

  study
}

// What a closed study's results are worked out from. The sorts don't say whose they are.
pub data Findings { study: Study, sorts: List<Sort>, cleaning: Cleaning }

pub fn findings(db: State, user: User, id: Str) -> Findings {
  claim succeeds == may_see_results(db, user, id)
  claim if succeeds { db.studies.row(id) == result.study }

  // It has each sort that was handed in to this study, once, and no others.
  claim if succeeds { identical(result.sorts, db.handed_in(id)) }
  claim if succeeds { identical(result.cleaning, db.cleaning_of(id).current) }

  // `State.rules` needs this for its proof about headings.
  claim if succeeds {
    every name: Text {
      if naming.was_written(result.sorts, name) { db.was_written(id, name) }
    }
  }

  study = own_closed_study(db, user, id)
  var sorts = db.sort_keys(id).map(key => {
    stored = db.sorts.get(key) else never
    copy (stored.read(private_rows.read_as(stored.owner)) else never)
  })

  prove identical(sorts, db.all_sorts_in(id))
  sorts.retain(sort => sort.is_handed_in)
  Findings { study, sorts, cleaning: own_cleaning(db, user, id).current }
}

pub fn own_cleaning(db: State, user: User, id: Str) -> SavedCleaning {
  claim succeeds == may_see_results(db, user, id)
  claim if succeeds { identical(result, db.cleaning_of(id)) }

  _ = own_closed_study(db, user, id)
  db.cleanings.get(id) else SavedCleaning {}
}

// Headings are participants' own words, so they're as private as the rest of the results.
pub fn own_menu(db: State, user: User, id: Str) -> Menu {
  claim succeeds == may_see_results(db, user, id)
  claim if succeeds { db.menus.row(id) == result }

  study = own_study(db, user, id)
  if study.stage != :closed {
    fail calls.forbidden("There's no menu until the study closes.")
  }

  if not db.menu_fits(id) { panic("a saved menu doesn't fit its study") }
  db.menus.get(id) else never
}

// ## Admins

// Nobody could close a study whose researcher has been disabled or demoted, so an admin may.
fn is_left_behind(accounts: Members, study: Study) -> Bool {
  researcher = accounts.get(study.researcher_id) else return true
  researcher.disabled or researcher.role < Role.researcher.rank()
}

pub fn studies_left_behind(db: State, accounts: Members, _admin: Staff) -> List<(Text, Study)> {
  db.studies.all().to_list().filter(((_, study)) => is_left_behind(accounts, study))
}

pub fn study_to_take_over(db: State, tx: Tx, _admin: Staff, id: Str) -> Study {
  study = db.studies.get(id) else fail calls.not_found(no_such_study)
  if not is_left_behind(tx.members, study) { fail calls.forbidden("This study has a researcher.") }
  if db.sorts.has((id, tx.user_id)) {
    fail calls.forbidden("You took part in this study, so another admin has to take it over.")
  }

  study
}

// ## Participants

// Anyone may see an open study, and those who took part still see it once it has closed.
fn may_see(db: State, user: User, id: Str, study: Study) -> Bool {
  study.stage == :open or db.sorts.has((id, user.id))
}

pub spec fn is_listed(db: State, user: User, entry: (Text, Study)) -> Bool {
  (id, study) = entry
  study.researcher_id != user.id
    and (study.stage == :open or db.sorts.row((id, user.id)) is not none)
}

// The studies that are listed for a participant, and their ids, newest first.
pub fn studies_for(db: State, user: User) -> List<(Text, Study)> {
  claim identical(
    result,
    db.studies.entries().reversed().filter(entry => is_listed(db, user, entry)),
  )

  db.studies.all()
    .to_list()
    .reversed()
    .filter(((id, study)) => study.researcher_id != user.id and may_see(db, user, id, study))
}

pub fn study_to_see(db: State, user: User, id: Str) -> Study {
  study = db.studies.get(id) else fail calls.not_found(no_such_study)
  if study.stage == :draft { fail calls.not_found(no_such_study) }
  if study.researcher_id == user.id {
    fail calls.forbidden("This is your own study, so you can't take part in it.")
  }

  if not may_see(db, user, id, study) { fail calls.forbidden("This study has closed.") }
  study
}

pub spec fn may_sort(db: State, user: User, id: Str) -> Bool {
  db.studies.row(id) is some(study) and study.stage == :open and study.researcher_id != user.id
}

pub fn study_to_sort(db: State, user: User, id: Str) -> Study {
  study = study_to_see(db, user, id)
  if study.stage != :open {
    fail calls.invalid("This study has closed, so your sort can't be changed.")
  }

  study
}

pub fn own_sort(db: State, user: User, study_id: Str) -> Sort? {
  claim if result is not none { db.sorts.row((study_id, user.id))?.owner == user.id }

  stored = try db.sorts.get((study_id, user.id))
  copy try stored.read(private_rows.read_as(user.id))
}

// This is for dealing and counting. It says nothing about anyone's piles.
pub fn hands(db: State, study_id: Str, reading: Reading) -> List<HandSummary> {
  claim identical(result, db.all_sorts_in(study_id).map(sort => hand_of(sort, reading)))

  db.sort_keys(study_id).map(key => {
    db.sorts.read(key, stored => {
      read_hand(stored.read(private_rows.read_as(stored.owner)) else never, reading)
    }) else never
  })
}

// Once a sort is handed in, its hand is counted without the cards that are set aside.
pub type Reading = as_dealt | as_counted

pub fn read_hand(sort: Sort, reading: Reading) -> HandSummary {
  claim identical(result, hand_of(sort, reading))

  is_counted = reading is :as_counted and sort.is_handed_in
  if is_counted and not sort.set_aside.is_empty() {
    return HandSummary { cards: sort.hand.difference(sort.set_aside), is_handed_in: true }
  }

  HandSummary { cards: sort.hand, is_handed_in: sort.is_handed_in }
}

pub spec fn hand_of(sort: Sort, reading: Reading) -> HandSummary {
  is_whole = reading is :as_dealt or not sort.is_handed_in or sort.set_aside.is_empty()
  cards = if is_whole { sort.hand } else { sort.hand.difference(sort.set_aside) }
  HandSummary { cards, is_handed_in: sort.is_handed_in }
}
