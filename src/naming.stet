// Finding a heading for some cards, among the names that participants gave their piles.
part naming_specs

import fields
import ../share/card_sort { Pile, Sort }
import ../share/lookalikes

// `people` is how many gave this name to a pile that had some of the cards.
pub data Suggestion { key heading: Text, people: Int = 0, score: Int = 0 }

pub Suggestion is fields.Fields

// For each name that was written, the commonest way of writing it, as "Taxes" may be for "taxes".
pub type Spellings = Map<Text, Text>

pub fn spellings_in(sorts: [Sort]) -> Spellings {
  claim every name, usual in result { was_written(sorts, usual) and is_same_name(name, usual) }

  var by_key = Map<Text, Text>(), spellings = Spellings()
  for name in commonest_first(sorts) {
    invariant every key, usual in by_key { was_written(sorts, usual) and has_key(usual, key) }

    spellings[name] = by_key.get_or_insert(lookalikes.key_of(name), name)
  }

  spellings
}

pub fn commonest_first(sorts: [Sort]) -> List<Text> {
  claim every name in result { was_written(sorts, name) }

  var uses = Map<Text, Int>()
  for sort in sorts {
    invariant every name, _ in uses { was_written(sorts, name) }

    if not sort.is_handed_in { continue }
    for pile in sort.piles { uses.get_or_insert(pile.name, 0) += 1 }
  }

  uses.keys().sorted().sorted_by(name => -(uses.get(name) else 0))
}

// How many people wrote each name, by its commonest spelling.
pub fn count_writers(sorts: [Sort]) -> Map<Text, Int> {
  spellings = spellings_in(sorts)
  var writers = Map<Text, Int>()
  for sort in sorts {
    if not sort.is_handed_in { continue }
    names = sort.piles.map(pile => spellings.get(pile.name) else panic("every name has a spelling"))
    for name in Set.of(names) { writers.get_or_insert(name, 0) += 1 }
  }

  writers
}

// The names of the piles that had any of these cards, with the best first.
pub fn suggest(sorts: [Sort], spellings: Spellings, cards: [Size]) -> List<Suggestion> {
  claim every suggestion in result { spells_a_pile(sorts, spellings, suggestion.heading, cards) }
  claim result.is_empty() == every card in cards { not was_sorted(sorts, card) }
  claim leaves_no_name_out(result, sorts, spellings, cards)

  wanted = Set.of(cards)
  var found = Map<Text, Suggestion>()
  for done, sort in sorts {
    invariant every _, it in found { spells_a_pile(sorts, spellings, it.heading, cards) }
    invariant (found.size > 0)
      == any earlier in sorts[..done] { earlier.is_handed_in and have_any(earlier.piles, cards) }
    invariant every heading, it in found { it.heading == heading }
    invariant every earlier in sorts[..done] {
      if earlier.is_handed_in { has_names_of(found, spellings, earlier.piles, cards) }
    }

    proof card_sort.keeps_its_rules(sort)
    known = cards.count(card => sort.knows(card))
    if known == 0 or not sort.is_handed_in { continue }

    // One person can have several piles with one name, as when names are merged.
    var counted_for = List<Str>()
    for at, pile in sort.piles {
      invariant every _, it in found { spells_a_pile(sorts, spellings, it.heading, cards) }
      invariant (found.size > 0)
        == (have_any(sort.piles[..at], cards) or any earlier in sorts[..done] {
          earlier.is_handed_in and have_any(earlier.piles, cards)
        })

      invariant every heading, it in found { it.heading == heading }
      invariant has_names_of(found, spellings, sort.piles[..at], cards)
      invariant every earlier in sorts[..done] {
        if earlier.is_handed_in { has_names_of(found, spellings, earlier.piles, cards) }
      }

      shared = pile.cards.count(card => wanted.has(card))
      prove (shared > 0) == any card in cards { pile.cards.has(card) }
      if shared == 0 { continue }
      heading = spellings.get(pile.name) else panic("the spellings are of other sorts")
      edit suggestion = found.get_or_insert(heading, Suggestion { heading })
      if not counted_for.has(heading) {
        counted_for.push(heading)
        suggestion.people += 1
      }

      suggestion.score += pile_score(shared, pile.cards.size, known)
    }
  }

  ranked = found.values().sorted_by(suggestion => (-suggestion.score, suggestion.heading[..]))
  prove every heading, _ in found { ranked.map(it => it.heading).has(heading) }
  ranked
}

// A pile scores for each of the cards that it has, scaled by how closely it matches those of them
// that its maker was dealt and knew. So a big pile called "Other" scores little.
fn pile_score(shared: Int, pile_size: Int, known: Int) -> Int {
  1000 * shared * shared / (pile_size + known - shared)
}
