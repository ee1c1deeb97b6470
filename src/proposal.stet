// Turning everyone's sorts into a menu.
part proposal_specs

import ../share/card_sort { Sort }
import ../share/pair_tally { Tally, between, has_tested_pair }
import ../share/site_menu { Agreement, Menu }
import ./clustering
import ./naming { Suggestion, is_name_for, was_given, was_sorted, was_written }
import ./similarity

// Groups that get the same heading are one section. `sorts` are those that count, with any merged
// names already written as their headings.
pub fn propose(
  card_count: Size,
  sorts: [Sort],
  agreement: Agreement,
  struck: Set<Text> = Set(),
) -> Menu? {
  // There's a menu as soon as one card has been sorted.
  claim (result is none) == every card in 0..card_count { not was_sorted(sorts, card) }

  claim if result is some(menu) {
    menu.headings.size == card_count
      and every heading in menu.headings { was_written(sorts, heading) }
  }

  // Someone gave each heading to a card that's under it.
  claim if result is some(menu) {
    every heading in menu.headings {
      any card in 0..card_count {
        menu.headings[card] == heading and was_given(sorts, heading, card)
      }
    }
  }

  // A card that was sorted is never placed by a guess. It stays with all of its group, under a name
  // that someone gave to one of them.
  claim if result is some(menu) {
    follows_groups(
      menu.headings,
      sorts,
      clustering.cluster(similarity.tally_pairs(card_count, sorts), agreement),
    )
  }

  // A name never undoes the grouping while there's another to tell two groups apart.
  claim if result is some(menu) {
    keeps_groups_apart(
      menu.headings,
      sorts,
      clustering.cluster(similarity.tally_pairs(card_count, sorts), agreement),
      struck,
    )
  }

  // A sorted card is under a struck name only if its group was given no other.
  claim if result is some(menu) {
    avoids_struck_names(
      menu.headings,
      sorts,
      clustering.cluster(similarity.tally_pairs(card_count, sorts), agreement),
      struck,
    )
  }

  tallies = similarity.tally_pairs(card_count, sorts)
  groups = clustering.cluster(tallies, agreement)
  named = name_groups(card_count, sorts, tallies, groups, struck)

  // The card that a name was given to is in the same group, so it has that name too.
  prove every card in 0..card_count {
    if named[card] is some(name) {
      was_written(sorts, name)
        and any other in 0..card_count { named[other] == name and was_given(sorts, name, other) }
    }
  }

  headings = try with_guesses(named)

  // A group with a sorted card already had a name, so no guess has touched it.
  prove every group in groups {
    every card in group {
      if was_sorted(sorts, card) { is_under_own_name(headings, sorts, group) }
    }
  }

  // Nor has one touched two groups that were tested against each other.
  prove every group in groups {
    every other in groups {
      if similarity.were_tested(sorts, group, other) {
        has_tested_pair(tallies, group, other)
          and named[group[0]] is not none
          and named[other[0]] is not none
      }
    }
  } by {
    tested_cards_were_sorted(tallies, sorts, group, other)
  }

  // Guesses take no name out of the menu.
  spec in_use = named.filter_map(name => name)
  prove every group in groups {
    if naming.has_every_name_for(in_use, ruled_out(struck, named[group[0]]), sorts, group) {
      naming.has_every_name_for(headings, ruled_out(struck, named[group[0]]), sorts, group)
    }
  }

  Menu { agreement, headings }
}

// A card that nobody sorted still needs a place, and the largest section is the likeliest.
fn with_guesses(headings: [Text?]) -> List<Text>? {
  claim (result is none) == every heading in headings { heading is none }
  claim if result is some(filled) {
    filled.size == headings.size and every card, heading in filled {
      (headings[card] is none or headings[card] == heading) and headings.has(some(heading))
    }
  }

  known = headings.filter_map(heading => heading)
  guess = try known.max_by(heading => known.count(other => other == heading))
  headings.map(heading => heading else guess)
}

// Gives each card its group's name, or none if nobody sorted any card of that group.
fn name_groups(
  card_count: Size,
  sorts: [Sort],
  tallies: [List<Tally>],
  groups: [List<Size>],
  struck: Set<Text>,
) -> List<Text?> {
  proved require clustering.has_each_once(groups, card_count)
  proved require every group in groups { not group.is_empty() }
  claim result.size == card_count
  claim every group in groups { is_named(result, sorts, group) }
  claim every at, group in groups {
    every other_at, other in groups {
      if at != other_at
          and are_two_topics(tallies, group, other)
          and result[group[0]] == result[other[0]] {
        naming.has_every_name_for(
          result.filter_map(name => name),
          ruled_out(struck, result[group[0]]),
          sorts,
          group,
        )
      }
    }
  }

  claim every group in groups {
    if result[group[0]] is some(name) and struck.has(name) {
      has_only_struck_names(sorts, group, struck)
    }
  }

  spellings = naming.spellings_in(sorts)
  given = groups.map(group => naming.suggest(sorts, spellings, group))
  suggestions = given.map(all => usable(all, struck))
  names = choose_names(tallies, groups, suggestions)
  var headings: List<Text?> = List.filled(card_count, none)
  for done, group in groups {
    invariant every at in 0..done { is_named(headings, sorts, groups[at]) }
    invariant every at in 0..done { headings[groups[at][0]] == names[at] }
    invariant every at in done..groups.size {
      every card in groups[at] { headings[card] is none }
    }

    name = names[done] else continue
    proof naming.spelling_keeps_the_name(sorts, spellings, name, group)
    spec before = headings
    for at, card in group {
      invariant every other in 0..card_count {
        headings[other] == if group[..at].has(other) { some(name) } else { before[other] }
      }

      headings[card] = name
    }
  }

  // A group whose suggestions are all taken has no other name, since none was left out.
  spec in_use = headings.filter_map(name => name)
  prove every name in names {
    if name is some(chosen) { in_use.has(chosen) }
  }

  prove every at, all in given {
    every it in all {
      suggestions[at].has(it) or ruled_out(struck, names[at])?.has(it.heading) == true
    }
  }

  prove every at, group in groups {
    if (every choice in suggestions[at] { names.has(some(choice.heading)) }) {
      naming.has_every_name_for(in_use, ruled_out(struck, names[at]), sorts, group)
    }
  } by {
    naming.suggestions_have_every_name(
      in_use,
      ruled_out(struck, names[at]),
      given[at],
      sorts,
      spellings,
      group,
    )
  }

  prove every at, group in groups {
    if names[at] is some(name) and struck.has(name) { has_only_struck_names(sorts, group, struck) }
  } by {
    naming.suggestions_have_every_name([], struck, given[at], sorts, spellings, group)
  }

  headings
}

// Struck names are only for a group that has no others.
fn usable(given: [Suggestion], struck: Set<Text>) -> List<Suggestion> {
  claim result.is_empty() == given.is_empty()
  claim every choice in result { given.has(choice) }
  claim every it in given { result.has(it) or struck.has(it.heading) }
  claim every choice in result {
    if struck.has(choice.heading) {
      every it in given { result.has(it) and struck.has(it.heading) }
    }
  }

  unstruck = given.filter(it => not struck.has(it.heading))
  if unstruck.is_empty() { given } else { unstruck }
}

// Each group gets its best name, unless that would put it in one section with a group that it
// should be told apart from. Then the one that the name fits less takes its best name that's free.
fn choose_names(
  tallies: [List<Tally>],
  groups: [List<Size>],
  suggestions: [List<Suggestion>],
) -> List<Text?> {
  proved require groups.size == suggestions.size
  claim result.size == suggestions.size
  claim every at, name in result { is_one_of(name, suggestions[at]) }
  claim every at in 0..result.size { is_settled(result, tallies, groups, suggestions, at) }

  var names: List<Text?> = suggestions.map(choices => choices.first()?.heading)
  positions: List<Size> = List.filled_by(names.size, at => at)
  order = positions.sorted_by(at => (suggestions[at].first()?.score else 0, -at))
  for done, at in order {
    // A group only leaves a name that another still has, so a name that's in use stays in use.
    invariant every earlier in order[..done] {
      is_settled(names, tallies, groups, suggestions, earlier)
    }

    clashes = positions.any(other => {
      other != at and names[other] == names[at] and are_apart(tallies, groups[at], groups[other])
    })

    if clashes
        and suggestions[at].first_where(it => not names.has(some(it.heading))) is some(free) {
      names[at] = free.heading
    }
  }

  names
}

// Whether two groups that weren't joined need different headings. A lone card is more likely a
// doubtful member of the other group than a topic of its own, unless they never shared a pile.
fn are_apart(tallies: [List<Tally>], group: [Size], other: [Size]) -> Bool {
  link = between(tallies, group, other)
  link.dealt > 0 and (link.together == 0 or (group.size >= 2 and other.size >= 2))
}
