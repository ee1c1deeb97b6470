// The names that people gave their piles, which a closed study's researcher can merge or strike.
import calls
import fields
import text_search
import extra/data_table { Query, ServerPage }
import extra/text_order
import server/backend { User }
import ../share/card_sort { PileName }
import ./access
import ./cleaning { CleanedNames }
import ./naming
import ./state { State }

// `members` has the other names that are merged with this one.
pub data ListedName { heading: Text, people: Int, members: List<Text>, is_struck: Bool }

pub ListedName is fields.Fields

export query page(user: User, db: State, study_id: Text, query: Query) -> ServerPage<ListedName> {
  claim succeeds == access.may_see_results(db, user, study_id)

  access.Findings { sorts, cleaning, .. } = take access.findings(db, user, study_id)
  cleaned = cleaning.applied_to(sorts)
  members = cleaned.names.other_members()
  var names = naming.count_writers(cleaned.sorts).map((heading, people) => ListedName {
    heading,
    people,
    members: members.get(heading) else [],
    is_struck: cleaned.names.struck.has(heading),
  })

  words = query.search_words()
  names.retain(
    name => has_words(name.heading, words) or name.members.any(it => has_words(it, words))
  )

  // Each sort is stable, so it breaks the ties of the next.
  names.sort_by(name => name.heading[..])
  text_order.sort_by(edit names, name => name.heading)
  names.sort_by(name => -name.people)
  query.page_of(names)
}

pub fn has_words(name: Str, words: [Text]) -> Bool {
  words.all(word => text_search.contains(name, word))
}

export mutation merge(
  user: User,
  edit db: State,
  study_id: Text,
  names: List<Text>,
  heading: PileName,
) {
  claim if succeeds { keeps_similarities(old db, db, user, study_id) }

  (cleaned, spellings) = look_up_listed(db, user, study_id, names)
  if names.first_where(name => cleaned.struck.has(name)) is some(name) { fail struck_error(name) }
  if not names.has(heading) {
    fail calls.invalid("Choose one of these names as the heading.")
  }

  if names.all(name => cleaned.name_key(name) == cleaned.name_key(heading)) {
    fail calls.invalid("Choose two or more names to merge.")
  }

  save_names(edit db, user, study_id, cleaned.with_merged(spellings, heading))
}

export mutation separate(user: User, edit db: State, study_id: Text, name: Text) {
  claim if succeeds { keeps_similarities(old db, db, user, study_id) }

  var saved = access.own_cleaning(db, user, study_id)
  saved.current = saved.current.with_separated(name) catch refusal {
    fail match refusal {
      :not_merged => calls.invalid("That's no longer a merged name.")
      :struck => struck_error(name)
    }
  }

  db.cleanings.put(study_id, saved)
}

export mutation set_struck(
  user: User,
  edit db: State,
  study_id: Text,
  name: Text,
  is_struck: Bool,
) {
  claim if succeeds { keeps_similarities(old db, db, user, study_id) }

  (cleaned, spellings) = look_up_listed(db, user, study_id, [name])
  save_names(edit db, user, study_id, cleaned.with_struck(spellings, is_struck))
}

// Refuses a name that isn't listed. Returns the study's cleaned names, and every way that anyone
// wrote these ones or their members, with the commonest first.
fn look_up_listed(
  db: State,
  user: User,
  study_id: Str,
  names: [Text],
) -> (CleanedNames, List<Text>) {
  claim if succeeds { access.may_see_results(db, user, study_id) }

  // `State.rules` needs these for its proof about headings.
  spec saved = db.cleaning_of(study_id).current
  claim if succeeds {
    every name in names { db.was_written(study_id, name) or saved.is_chosen(name) }
  }

  claim if succeeds {
    every name: Text {
      if result.0.is_chosen(name) { saved.is_chosen(name) }
    }
  }

  access.Findings { sorts, cleaning, .. } = take access.findings(db, user, study_id)
  written = naming.commonest_first(sorts)
  cleaned = cleaning.applied_to(sorts)
  listed = Set.of(naming.commonest_first(cleaned.sorts))
  if names.first_where(name => not listed.has(name)) is some(name) {
    fail calls.invalid("“{name}” is no longer in the list.")
  }

  (cleaned.names, cleaned.names.spellings_of(names, written))
}

fn struck_error(name: Str) -> calls.CallError {
  calls.invalid("“{name}” is struck. Restore it first.")
}

fn save_names(edit db: State, user: User, study_id: Str, take names: CleanedNames) {
  var saved = access.own_cleaning(db, user, study_id)
  saved.current = saved.current.with_names(names)
  db.cleanings.put(study_id, saved)
}

// The table comes from the sorts that count, as they were written.
spec fn keeps_similarities(before: State, after: State, user: User, study_id: Text) -> Bool {
  access.may_see_results(before, user, study_id)
    and identical(after.counted(study_id), before.counted(study_id))
}
