// The names that people gave their piles, which a closed study's researcher can merge or strike.
import calls
import fields
import text_search
import extra/data_table { Query, ServerPage }
import extra/text_order
import server/backend { User }
import ../share/card_sort { PileName, Sort }
import ./access
import ./cleaning { Cleaning }
import ./naming
import ./state { State }

// `members` has the other names that are merged with this one.
pub data ListedName { heading: Text, people: Int, members: List<Text>, is_struck: Bool }

pub ListedName is fields.Fields

export query page(user: User, db: State, study_id: Text, query: Query) -> ServerPage<ListedName> {
  claim succeeds == access.may_see_results(db, user, study_id)

  access.Findings { sorts, cleaning, .. } = take access.findings(db, user, study_id)
  members = cleaning.other_members()
  var names = naming.count_writers(cleaning.applied_to(sorts)).map((heading, people) => ListedName {
    heading,
    people,
    members: members.get(heading) else [],
    is_struck: cleaning.struck.has(heading),
  })

  words = query.search_words()
  names.retain(
    name => has_words(name.heading, words) or name.members.any(it => has_words(it, words))
  )

  // Each sort is stable, so it breaks the ties of the next.
  names.sort_by(name => name.heading[..])
  text_order.sort_by(edit names, name => name.heading)
  names.sort_by(name => -name.people)
  query.page_of(names)
}

fn has_words(name: Str, words: [Text]) -> Bool {
  words.all(word => text_search.contains(name, word))
}

export mutation merge(
  user: User,
  edit db: State,
  study_id: Text,
  names: List<Text>,
  heading: PileName,
) {
  access.Findings { sorts, cleaning, .. } = take access.findings(db, user, study_id)
  spellings = cleaning.spellings_of(sorts, names)
  check_listed(sorts, cleaning, names)
  for name in names { check_not_struck(cleaning, name) }
  if not names.has(heading) {
    fail calls.invalid("Choose one of these names as the heading.")
  }

  if names.all(name => cleaning.name_key(name) == cleaning.name_key(heading)) {
    fail calls.invalid("Choose two or more names to merge.")
  }

  var next = cleaning
  for spelling in spellings { next.merged[spelling] = heading }
  save(edit db, user, study_id, next)
}

export mutation separate(user: User, edit db: State, study_id: Text, name: Text) {
  var cleaning = access.own_cleaning(db, user, study_id).current
  if cleaning.merged.get(name) != name { fail calls.invalid("That's no longer a merged name.") }
  check_not_struck(cleaning, name)
  cleaning.merged.retain((_, heading) => heading != name)
  save(edit db, user, study_id, cleaning)
}

export mutation set_struck(
  user: User,
  edit db: State,
  study_id: Text,
  name: Text,
  is_struck: Bool,
) {
  access.Findings { sorts, cleaning, .. } = take access.findings(db, user, study_id)
  spellings = Set.of(cleaning.spellings_of(sorts, [name]))
  check_listed(sorts, cleaning, [name])

  var next = cleaning
  if is_struck { next.struck.add_all(spellings) } else { next.struck.remove_all(spellings) }
  save(edit db, user, study_id, next)
}

fn check_not_struck(cleaning: Cleaning, name: Str) {
  if cleaning.struck.has(name) { fail calls.invalid("“{name}” is struck. Restore it first.") }
}

fn check_listed(take handed_in: List<Sort>, cleaning: Cleaning, names: [Text]) {
  var missing = Set.of(names)
  for sort in cleaning.applied_to(handed_in) {
    for pile in sort.piles { missing.swap_remove(pile.name) }
  }

  if missing.keys().first() is some(name) {
    fail calls.invalid("“{name}” is no longer in the list.")
  }
}

fn save(edit db: State, user: User, study_id: Str, take cleaning: Cleaning) {
  var saved = access.own_cleaning(db, user, study_id)
  saved.current = cleaning
  db.cleanings.put(study_id, saved)
}
