// The words that claims use for a well-named menu. None of this is ever run.
part of proposal

spec fn follows_groups(headings: [Text], sorts: [Sort], groups: [List<Size>]) -> Bool {
  every card in 0..headings.size {
    if was_sorted(sorts, card) {
      any group in groups {
        group.has(card) and is_under_own_name(headings, sorts, group)
      }
    }
  }
}

spec fn is_under_own_name(headings: [Text], sorts: [Sort], group: [Size]) -> Bool {
  every card in group {
    card < headings.size
      and is_name_for(sorts, headings[card], group)
      and every other in group { headings.get(other) == headings[card] }
  }
}

// Two groups of several cards that were tested against each other share a heading only if every
// name that either could use is in the menu.
spec fn keeps_groups_apart(
  headings: [Text],
  sorts: [Sort],
  groups: [List<Size>],
  struck: Set<Text>,
) -> Bool {
  every at, group in groups {
    every other_at, other in groups {
      if at != other_at
          and group.size >= 2
          and other.size >= 2
          and similarity.were_tested(sorts, group, other)
          and headings.get(group[0]) == headings.get(other[0]) {
        naming.has_every_name_for(headings, ruled_out(struck, headings.get(group[0])), sorts, group)
      }
    }
  }
}

// Struck names are of no use to a group, unless it has had to take one.
spec fn ruled_out(struck: Set<Text>, heading: Text?) -> Set<Text>? {
  if heading is some(name) and struck.has(name) { none } else { struck }
}

spec fn has_only_struck_names(sorts: [Sort], group: [Size], struck: Set<Text>) -> Bool {
  naming.has_every_name_for([], struck, sorts, group)
}

spec fn avoids_struck_names(
  headings: [Text],
  sorts: [Sort],
  groups: [List<Size>],
  struck: Set<Text>,
) -> Bool {
  every group in groups {
    every card in group {
      if was_sorted(sorts, card) and struck.has(headings[card]) {
        has_only_struck_names(sorts, group, struck)
      }
    }
  }
}

proof fn tested_cards_were_sorted(
  tallies: [List<Tally>],
  sorts: [Sort],
  group: [Size],
  other: [Size],
) {
  require similarity.were_tested(sorts, group, other)
  require every a in group {
    every b in other {
      a < tallies.size
        and b < tallies[a].size
        and similarity.is_tally_of(tallies[a][b], sorts, a, b)
    }
  }

  claim has_tested_pair(tallies, group, other)
  claim any card in group { was_sorted(sorts, card) }
  claim any card in other { was_sorted(sorts, card) }
}

spec fn are_two_topics(tallies: [List<Tally>], group: [Size], other: [Size]) -> Bool {
  group.size >= 2 and other.size >= 2 and has_tested_pair(tallies, group, other)
}

// The group has no other topic under its name, or else all of its own names are in use.
spec fn is_settled(
  names: [Text?],
  tallies: [List<Tally>],
  groups: [List<Size>],
  suggestions: [List<Suggestion>],
  at: Int,
) -> Bool {
  every other in 0..groups.size {
    if other != at
        and names[other] == names[at]
        and are_two_topics(tallies, groups[at], groups[other]) {
      every choice in suggestions[at] { names.has(some(choice.heading)) }
    }
  }
}

spec fn is_one_of(name: Text?, choices: [Suggestion]) -> Bool {
  if name is none {
    choices.is_empty()
  } else {
    any choice in choices { choice.heading == name }
  }
}

// The whole group has one of its own names, or else none of it was sorted.
spec fn is_named(headings: [Text?], sorts: [Sort], group: [Size]) -> Bool {
  every card in group {
    card < headings.size
      and (every other in group { headings.get(other) == headings.get(card) })
      and (if headings[card] is some(name) {
        is_name_for(sorts, name, group)
      } else {
        not was_sorted(sorts, card)
      })
  }
}
