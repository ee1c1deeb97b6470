// What a researcher has done to clean a closed study's results. The sorts themselves never change,
// so the cleaning is applied to copies of them whenever results are worked out.
import ../share/card_sort { Pile, PileName, Sort }
import ../share/lookalikes { had_another_key, key_of }
import ./naming

// A name is recorded by every spelling that it has in a handed-in sort, even one that's left out.
// So what's done to it stands, whichever sorts count. A saved one may be from when fewer spellings
// were the same, so ask it about names only through `in_every_spelling`.
pub data Cleaning {
  // Positions among the study's handed-in sorts. They follow the accounts, so they're never sent.
  left_out: Set<Size> = Set(),

  // The heading that was chosen for each member of a merged name, including the chosen one.
  merged: Map<Text, PileName> = Map(),

  // Striking a merged name strikes all its members.
  struck: Set<Text> = Set(),
}

pub data SavedCleaning {
  current: Cleaning = Cleaning {},
  proposed_with: Cleaning = Cleaning {},  // as it was when the menu was last proposed
  recounts: Int = 0,                      // how often `left_out` has changed
}

pub spec fn all_but<T: Copy + Owned>(items: [T], left_out: Set<Size>) -> [T] {
  range_list(0, items.size).filter(at => not left_out.has(at)).map(at => items[at])
}

// Takes something of each handed-in sort, in the order that they're saved in.
pub fn Cleaning.counted<T: Copy + Owned>(self, take handed_in: List<T>) -> List<T> {
  claim identical(result, all_but(old handed_in, @left_out))

  var kept = List<T>()
  for at, item in take handed_in {
    if not @left_out.has(at) { kept.push(item) }
  }

  kept
}

// The sorts that count, as if everyone who wrote a merged name had written its heading.
pub fn Cleaning.applied_to(self, take handed_in: List<Sort>) -> List<Sort> {
  spec counted = all_but(old handed_in, @left_out)
  claim result.size == counted.size
  claim every at, sort in result { @only_renames(counted[at], sort) }
  claim every name: Text {
    if naming.was_written(result, name) {
      naming.was_written(old handed_in, name) or @is_chosen(name)
    }
  }

  // So undoing all cleaning gives the sorts of a study that was never cleaned.
  claim if @left_out.is_empty() and @merged.is_empty() { identical(result, old handed_in) }

  var sorts = List<Sort>()
  for sort in take @counted(handed_in) { sorts.push(@renamed(sort)) }
  sorts
}

fn Cleaning.renamed(self, take sort: Sort) -> Sort {
  claim @only_renames(old sort, result)
  claim if @merged.is_empty() { identical(result, old sort) }

  if not sort.piles.any(pile => @merged.has(pile.name)) { return sort }
  piles = sort.piles.map(pile => Pile { ..pile, name: @merged.get(pile.name) else pile.name })
  Sort { ..sort, piles }
}

spec fn Cleaning.only_renames(self, was: Sort, now: Sort) -> Bool {
  identical(now.hand, was.hand)
    and identical(now.set_aside, was.set_aside)
    and now.is_handed_in == was.is_handed_in
    and now.piles.size == was.piles.size
    and every at, pile in was.piles {
      now.piles[at].cards == pile.cards
        and now.piles[at].name == (@merged.get(pile.name) else pile.name)
    }
}

pub spec fn Cleaning.is_chosen(self, name: Str) -> Bool {
  any _, heading in @merged { heading == name }
}

// Two spellings have the same key if they look alike, or are members of one merged name.
pub fn Cleaning.name_key(self, spelling: Str) -> Text {
  if @merged.get(spelling) is some(heading) { key_of(heading) } else { key_of(spelling) }
}

// Every way that anyone wrote these names or their members, with the commonest first.
pub fn Cleaning.spellings_of(self, handed_in: [Sort], names: [Text]) -> List<Text> {
  wanted = Set.of(names.map(name => @name_key(name)))
  naming.commonest_first(handed_in).filter(spelling => wanted.has(@name_key(spelling)))
}

pub fn Cleaning.with_merged(take self, spellings: [Text], heading: PileName) -> Cleaning {
  claim identical(result.left_out, old @left_out)
  claim every _, chosen in result.merged { chosen == heading or (old self).is_chosen(chosen) }

  for spelling in spellings { @merged[spelling] = heading }
  self
}

pub fn Cleaning.with_separated(take self, heading: Str) -> Cleaning {
  @merged.retain((_, chosen) => chosen != heading)
  self
}

pub fn Cleaning.with_struck(take self, spellings: [Text], is_struck: Bool) -> Cleaning {
  if is_struck { @struck.extend(spellings) } else { @struck.remove_all(Set.of(spellings)) }
  self
}

// For each merged name's heading, one spelling of each of its other members.
pub fn Cleaning.other_members(self) -> Map<Text, List<Text>> {
  var members = Map<Text, List<Text>>(), listed = Set<Text>()
  for spelling, heading in @merged {
    key = key_of(spelling)
    if key != key_of(heading) and listed.add(key) {
      members.get_or_insert(heading, []).push(spelling)
    }
  }

  members
}

// What was done to one spelling of a name is done to them all.
pub fn Cleaning.in_every_spelling(take self, handed_in: [Sort]) -> Cleaning {
  claim identical(result.left_out, old @left_out)
  claim every _, heading in result.merged { (old self).is_chosen(heading) }
  claim every name in old @struck { result.struck.has(name) }
  claim if (old @merged).is_empty() and (old @struck).is_empty() { identical(result, old self) }

  if @merged.is_empty() and @struck.is_empty() { return self }
  var spellings = Set.of(@merged.keys() + @struck.keys())

  // Working out every name's key is slow, and seldom needed.
  any_may_be_missing = spellings.any(had_another_key)
  for sort in handed_in {
    for pile in sort.piles {
      if any_may_be_missing or had_another_key(pile.name) { spellings.add(pile.name) }
    }
  }

  decided = @decisions()
  @merged.clear()
  for spelling in spellings {
    key = key_of(spelling)
    if decided.merged.get(key) is some(heading) { @merged[spelling] = heading }
    if decided.struck.has(key) { @struck.add(spelling) }
  }

  self
}

pub fn SavedCleaning.has_changed(self) -> Bool {
  @current.left_out != @proposed_with.left_out or @current.decisions() != @proposed_with.decisions()
}

// What a cleaning has done to each name, by the name's key.
data Decisions { merged: Map<Text, PileName>, struck: Set<Text> }

fn Cleaning.decisions(self) -> Decisions {
  claim every _, heading in result.merged { @is_chosen(heading) }

  // Merged names that have a member in common become one.
  var merged = Map<Text, PileName>()
  for spelling, heading in @merged {
    keys = [key_of(spelling), key_of(heading)]
    earlier = keys.filter_map(key => merged.get(key))
    chosen = min(heading, earlier.min() else heading)
    if earlier.any(it => it != chosen) {
      for _, edit other in merged {
        if earlier.has(other) { other = chosen }
      }
    }

    for key in keys { merged[key] = chosen }
  }

  // One with no other member couldn't be separated on the page.
  with_members = Set.of(merged.filter((key, heading) => key != key_of(heading)).values())
  merged.retain((_, heading) => with_members.has(heading))

  var struck = Set.of(@struck.map(key_of))
  struck_headings = Set.of(struck.keys().filter_map(key => merged.get(key)))
  for key, heading in merged {
    if struck_headings.has(heading) { struck.add(key) }
  }

  Decisions { merged, struck }
}
