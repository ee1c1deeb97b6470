// Who may see and do what. Queries and mutations get their rows from these functions, and don't
// test the user themselves.
import calls
import server/backend { User }
import ./roles { Role }
import ./state { State }
import ./study { Study }

// ## Researchers

pub fn check_researcher(user: User) {
  claim succeeds == (user.role >= Role.researcher.rank())

  if user.role < Role.researcher.rank() { fail calls.forbidden("That's only for researchers.") }
}

// The user's studies and their ids, newest first.
pub fn own_studies(db: State, user: User) -> List<(Text, Study)> {
  check_researcher(user)
  db.studies.all().reversed().to_list().filter(((_, study)) => study.researcher_id == user.id)
}
