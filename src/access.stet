// Who may see and do what. Queries and mutations get their rows from these functions, and don't
// test the user themselves.
import calls
import server/backend { User }
import ./roles { Role }
import ./state { State }
import ./study { Study }

// ## Researchers

pub fn check_researcher(user: User) {
  claim succeeds == (user.role >= Role.researcher.rank())

  if user.role < Role.researcher.rank() { fail calls.forbidden("That's only for researchers.") }
}

// The user's studies and their ids, newest first.
pub fn own_studies(db: State, user: User) -> List<(Text, Study)> {
  check_researcher(user)
  db.studies.all().reversed().to_list().filter(((_, study)) => study.researcher_id == user.id)
}

const no_such_study = "There's no such study. It may have been deleted."

pub fn own_study(db: State, user: User, id: Str) -> Study {
  claim if succeeds {
    result.researcher_id == user.id and db.studies.row(id) == result
  }

  check_researcher(user)
  if db.studies.get(id) is some(study) and study.researcher_id == user.id { return study }
  fail calls.not_found(no_such_study)
}

pub fn own_draft(db: State, user: User, id: Str) -> Study {
  study = own_study(db, user, id)
  if study.stage != :draft {
    fail calls.invalid("This study has already been opened, so it can't be changed.")
  }

  study
}
