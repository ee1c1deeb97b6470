// What a researcher has done to clean a closed study's results. The sorts themselves never change,
// so the cleaning is applied to copies of them whenever results are worked out.
part cleaned_names

import server/store
import ../share/card_sort { Pile, PileName, Sort }
import ../share/lookalikes { had_another_key, key_of }
import ./naming

// A cleaning as it's saved, which may be from when fewer spellings were the same name. So its names
// are private, and other modules ask the CleanedNames that `applied_to` gives.
pub type Cleaning {
  // Positions among the study's handed-in sorts. They follow the accounts, so they're never sent.
  pub left_out: Set<Size> = Set(),

  // These are those of the CleanedNames that were last saved.
  merged: Map<Text, PileName> = Map(),
  struck: Set<Text> = Set(),
}

pub Cleaning is store.Row

pub fn Cleaning.new(take left_out: Set<Size> = Set()) -> Cleaning { Cleaning { left_out } }

pub data SavedCleaning {
  current: Cleaning = Cleaning {},
  proposed_with: Cleaning = Cleaning {},  // as it was when the menu was last proposed
  recounts: Int = 0,                      // how often `left_out` has changed
}

pub spec fn all_but<T: Copy + Owned>(items: [T], left_out: Set<Size>) -> [T] {
  range_list(0, items.size).filter(at => not left_out.has(at)).map(at => items[at])
}

// Takes something of each handed-in sort, in the order that they're saved in.
pub fn Cleaning.counted<T: Copy + Owned>(self, take handed_in: List<T>) -> List<T> {
  claim identical(result, all_but(old handed_in, @left_out))

  var kept = List<T>()
  for at, item in take handed_in {
    if not @left_out.has(at) { kept.push(item) }
  }

  kept
}

// `sorts` are those that count, as if everyone who wrote a merged name had written its heading.
pub data Cleaned { sorts: List<Sort>, names: CleanedNames }

// Takes all of the study's handed-in sorts, including those that are left out.
pub fn Cleaning.applied_to(self, take handed_in: List<Sort>) -> Cleaned {
  spec counted = all_but(old handed_in, @left_out)
  claim result.sorts.size == counted.size
  claim every at, sort in result.sorts { result.names.only_renames(counted[at], sort) }
  claim @accounts_for(result.names)
  claim every name: Text {
    if naming.was_written(result.sorts, name) {
      naming.was_written(old handed_in, name) or @is_chosen(name)
    }
  }

  // So undoing all cleaning gives the sorts of a study that was never cleaned.
  claim if @left_out.is_empty() and @merged.is_empty() { identical(result.sorts, old handed_in) }

  names = @names_among(@spellings_to_look_up(handed_in))
  var sorts = List<Sort>()
  for sort in take @counted(handed_in) { sorts.push(names.renamed(sort)) }
  Cleaned { sorts, names }
}

pub spec fn Cleaning.is_chosen(self, name: Str) -> Bool {
  any _, heading in @merged { heading == name }
}

// The names have every strike that was saved, and nothing has been made up for them.
spec fn Cleaning.accounts_for(self, names: CleanedNames) -> Bool {
  (every _, heading in names.merged { @is_chosen(heading) })
    and (every name in @struck { names.struck.has(name) })
    and (if @merged.is_empty() { names.merged.is_empty() })
    and (if @struck.is_empty() { names.struck.is_empty() })
}

pub fn Cleaning.with_names(take self, take names: CleanedNames) -> Cleaning {
  claim identical(result.left_out, old @left_out)

  CleanedNames { merged, struck } = take names
  Cleaning { ..self, merged, struck }
}

pub type CantSeparate = not_merged | struck

// Separating adds no spelling, so unlike merging and striking it doesn't need the sorts.
pub fn Cleaning.with_separated(take self, heading: Str) -> Cleaning {
  var names = @names_among(@saved_spellings())
  if names.merged.get(heading) != heading { fail CantSeparate.not_merged }
  if names.struck.has(heading) { fail CantSeparate.struck }
  names.merged.retain((_, chosen) => chosen != heading)
  @with_names(names)
}

pub fn SavedCleaning.has_changed(self) -> Bool {
  if @current.left_out != @proposed_with.left_out { return true }
  spellings = @current.saved_spellings().union(@proposed_with.saved_spellings())
  @current.names_among(spellings) != @proposed_with.names_among(spellings)
}

// ## What was done to one spelling of a name is done to them all

fn Cleaning.saved_spellings(self) -> Set<Text> { Set.of(@merged.keys() + @struck.keys()) }

// Every spelling that may be merged or struck. Working out all the names' keys is slow, and one
// can only have been missed if it or a saved one had another key then.
fn Cleaning.spellings_to_look_up(self, handed_in: [Sort]) -> Set<Text> {
  var spellings = @saved_spellings()
  if spellings.is_empty() { return spellings }
  any_may_be_missing = spellings.any(had_another_key)
  for sort in handed_in {
    for pile in sort.piles {
      if any_may_be_missing or had_another_key(pile.name) { spellings.add(pile.name) }
    }
  }

  spellings
}

fn Cleaning.names_among(self, spellings: Set<Text>) -> CleanedNames {
  claim @accounts_for(result)

  headings = @headings_by_key()
  struck_keys = Set.of(@struck.map(key_of))
  struck_headings = Set.of(struck_keys.keys().filter_map(key => headings.get(key)))
  var merged = Map<Text, PileName>(), struck = copy @struck
  for spelling in spellings {
    key = key_of(spelling)
    if struck_keys.has(key) { struck.add(spelling) }
    if headings.get(key) is some(heading) {
      merged[spelling] = heading
      if struck_headings.has(heading) { struck.add(spelling) }
    }
  }

  CleanedNames { merged, struck }
}

// The heading for each member of a merged name, by the member's key.
fn Cleaning.headings_by_key(self) -> Map<Text, PileName> {
  claim every _, heading in result { @is_chosen(heading) }

  // Merged names that have a member in common become one.
  var headings = Map<Text, PileName>()
  for spelling, heading in @merged {
    invariant every _, it in headings { @is_chosen(it) }

    keys = [key_of(spelling), key_of(heading)]
    earlier = keys.filter_map(key => headings.get(key))
    chosen = min(heading, earlier.min() else heading)
    if earlier.any(it => it != chosen) {
      for _, edit other in headings {
        if earlier.has(other) { other = chosen }
      }
    }

    for key in keys { headings[key] = chosen }
  }

  // One with no other member couldn't be separated on the page.
  var members = Map<Text, Int>()
  for _, heading in headings { members.get_or_insert(heading, 0) += 1 }
  headings.retain((_, heading) => members.get(heading) != 1)
  headings
}
