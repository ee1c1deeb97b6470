// Which of a study's names are merged or struck.
part of cleaning

// It has a name by every spelling in a handed-in sort, even one that's left out. So what's done to
// a name stands, whichever sorts count. Other modules can only get one from `Cleaning.applied_to`.
pub type CleanedNames {
  // The heading that was chosen for each member of a merged name, including the chosen one.
  merged: Map<Text, PileName>,

  // Striking a merged name strikes all its members.
  pub readonly struck: Set<Text>,
}

// Two spellings have the same key if they look alike, or are members of one merged name.
pub fn CleanedNames.name_key(self, spelling: Str) -> Text {
  if @merged.get(spelling) is some(heading) { key_of(heading) } else { key_of(spelling) }
}

// Those of the `written` spellings that are of these names, or of their members.
pub fn CleanedNames.spellings_of(self, names: [Text], written: [Text]) -> List<Text> {
  wanted = Set.of(names.map(name => @name_key(name)))
  written.filter(spelling => wanted.has(@name_key(spelling)))
}

// For each merged name's heading, one spelling of each of its other members.
pub fn CleanedNames.other_members(self) -> Map<Text, List<Text>> {
  var members = Map<Text, List<Text>>(), listed = Set<Text>()
  for spelling, heading in @merged {
    key = key_of(spelling)
    if key != key_of(heading) and listed.add(key) {
      members.get_or_insert(heading, []).push(spelling)
    }
  }

  members
}

pub fn CleanedNames.with_merged(take self, spellings: [Text], heading: PileName) -> CleanedNames {
  claim every _, chosen in result.merged { chosen == heading or (old self).is_chosen(chosen) }

  for spelling in spellings { @merged[spelling] = heading }
  self
}

pub fn CleanedNames.with_struck(take self, spellings: [Text], is_struck: Bool) -> CleanedNames {
  if is_struck { @struck.extend(spellings) } else { @struck.remove_all(Set.of(spellings)) }
  self
}

pub spec fn CleanedNames.is_chosen(self, name: Str) -> Bool {
  any _, heading in @merged { heading == name }
}

fn CleanedNames.renamed(self, take sort: Sort) -> Sort {
  claim @only_renames(old sort, result)
  claim if @merged.is_empty() { identical(result, old sort) }

  if not sort.piles.any(pile => @merged.has(pile.name)) { return sort }
  piles = sort.piles.map(pile => Pile { ..pile, name: @merged.get(pile.name) else pile.name })
  Sort { ..sort, piles }
}

spec fn CleanedNames.only_renames(self, was: Sort, now: Sort) -> Bool {
  identical(now.hand, was.hand)
    and identical(now.set_aside, was.set_aside)
    and now.is_handed_in == was.is_handed_in
    and now.piles.size == was.piles.size
    and every at, pile in was.piles {
      now.piles[at].cards == pile.cards
        and now.piles[at].name == (@merged.get(pile.name) else pile.name)
    }
}
