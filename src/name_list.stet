// The names that people gave their piles, which a closed study's researcher can merge or strike.
import calls
import fields
import text_search
import extra/data_table { Query, ServerPage }
import extra/text_order
import server/backend { User }
import ../share/card_sort { PileName, Sort }
import ./access
import ./cleaning { Cleaning }
import ./naming
import ./state { State }

// `members` has the other names that are merged with this one.
pub data ListedName { heading: Text, people: Int, members: List<Text>, is_struck: Bool }

pub ListedName is fields.Fields

export query page(user: User, db: State, study_id: Text, query: Query) -> ServerPage<ListedName> {
  claim succeeds == access.may_see_results(db, user, study_id)

  access.Findings { sorts, cleaning, .. } = take access.findings_with_names(db, user, study_id)
  members = cleaning.other_members()
  var names = naming.count_writers(cleaning.applied_to(sorts)).map((heading, people) => ListedName {
    heading,
    people,
    members: members.get(heading) else [],
    is_struck: cleaning.struck.has(heading),
  })

  words = query.search_words()
  names.retain(
    name => has_words(name.heading, words) or name.members.any(it => has_words(it, words))
  )

  // Each sort is stable, so it breaks the ties of the next.
  names.sort_by(name => name.heading[..])
  text_order.sort_by(edit names, name => name.heading)
  names.sort_by(name => -name.people)
  query.page_of(names)
}

pub fn has_words(name: Str, words: [Text]) -> Bool {
  words.all(word => text_search.contains(name, word))
}

export mutation merge(
  user: User,
  edit db: State,
  study_id: Text,
  names: List<Text>,
  heading: PileName,
) {
  claim if succeeds { keeps_similarities(old db, db, user, study_id) }

  access.Findings { sorts, cleaning, .. } = take access.findings_with_names(db, user, study_id)
  spellings = cleaning.spellings_of(sorts, names)
  check_listed(sorts, cleaning, names)
  check_not_struck(cleaning, names)
  if not names.has(heading) {
    fail calls.invalid("Choose one of these names as the heading.")
  }

  if names.all(name => cleaning.name_key(name) == cleaning.name_key(heading)) {
    fail calls.invalid("Choose two or more names to merge.")
  }

  save(edit db, user, study_id, cleaning.with_merged(spellings, heading))
}

export mutation separate(user: User, edit db: State, study_id: Text, name: Text) {
  claim if succeeds { keeps_similarities(old db, db, user, study_id) }

  // Separating takes nothing from the sorts, so it doesn't read them.
  cleaning = access.own_cleaning(db, user, study_id).current.in_every_spelling([])
  if cleaning.merged.get(name) != name { fail calls.invalid("That's no longer a merged name.") }
  check_not_struck(cleaning, [name])
  save(edit db, user, study_id, cleaning.with_separated(name))
}

export mutation set_struck(
  user: User,
  edit db: State,
  study_id: Text,
  name: Text,
  is_struck: Bool,
) {
  claim if succeeds { keeps_similarities(old db, db, user, study_id) }

  access.Findings { sorts, cleaning, .. } = take access.findings_with_names(db, user, study_id)
  spellings = cleaning.spellings_of(sorts, [name])
  check_listed(sorts, cleaning, [name])
  save(edit db, user, study_id, cleaning.with_struck(spellings, is_struck))
}

fn check_not_struck(cleaning: Cleaning, names: [Text]) {
  if names.first_where(name => cleaning.struck.has(name)) is some(name) {
    fail calls.invalid("“{name}” is struck. Restore it first.")
  }
}

fn check_listed(take handed_in: List<Sort>, cleaning: Cleaning, names: [Text]) {
  claim if succeeds {
    every name in names {
      naming.was_written(old handed_in, name) or cleaning.is_chosen(name)
    }
  }

  sorts = cleaning.applied_to(handed_in)
  listed = Set.of(naming.commonest_first(sorts))
  if names.first_where(name => not listed.has(name)) is some(name) {
    fail calls.invalid("“{name}” is no longer in the list.")
  }
}

fn save(edit db: State, user: User, study_id: Str, take cleaning: Cleaning) {
  var saved = access.own_cleaning(db, user, study_id)
  saved.current = cleaning
  db.cleanings.put(study_id, saved)
}

// The table comes from the sorts that count, as they were written.
spec fn keeps_similarities(before: State, after: State, user: User, study_id: Text) -> Bool {
  access.may_see_results(before, user, study_id)
    and identical(after.counted(study_id), before.counted(study_id))
}
