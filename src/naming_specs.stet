// The words that claims use for what participants wrote. Only sorts that were handed in count.
part of naming

pub spec fn was_written(sorts: [Sort], name: Str) -> Bool {
  any sort in sorts {
    sort.is_handed_in and any pile in sort.piles { pile.name == name }
  }
}

pub spec fn was_sorted(sorts: [Sort], card: Int) -> Bool {
  any sort in sorts {
    sort.is_handed_in and any pile in sort.piles { pile.cards.has(card) }
  }
}

// Someone handed the card in on a pile with this name, or with a lookalike.
pub spec fn was_given(sorts: [Sort], name: Str, card: Int) -> Bool {
  opaque

  any sort in sorts {
    sort.is_handed_in
      and any pile in sort.piles { pile.cards.has(card) and is_same_name(pile.name, name) }
  }
}

// A proof can't suppose that `key_of` returns, since it builds a text, so these two say so.
pub spec fn is_same_name(a: Str, b: Str) -> Bool {
  lookalikes.key_of(a) returns _ and has_key(b, lookalikes.key_of(a))
}

pub spec fn has_key(name: Str, key: Str) -> Bool {
  lookalikes.key_of(name) returns _ and lookalikes.key_of(name) == key
}

pub spec fn is_name_for(sorts: [Sort], name: Str, cards: [Size]) -> Bool {
  was_written(sorts, name) and any card in cards { was_given(sorts, name, card) }
}

// Whatever name anyone gave to one of the cards, it or a lookalike is among the headings, or is
// ruled out.
pub spec fn has_every_name_for(
  headings: [Text],
  ruled_out: Set<Text>?,
  sorts: [Sort],
  cards: [Size],
) -> Bool {
  opaque

  every sort in sorts {
    every pile in sort.piles {
      if sort.is_handed_in and any card in cards { pile.cards.has(card) } {
        (any heading in headings { is_same_name(pile.name, heading) })
          or (ruled_out is some(names) and any name in names { is_same_name(pile.name, name) })
      }
    }
  }
}

// This is the usual spelling of the name on a pile that had some of the cards.
spec fn spells_a_pile(sorts: [Sort], spellings: Spellings, name: Str, cards: [Size]) -> Bool {
  any sort in sorts {
    sort.is_handed_in and any pile in sort.piles {
      spellings.get(pile.name) == name and any card in cards { pile.cards.has(card) }
    }
  }
}

pub proof fn spelling_keeps_the_name(
  sorts: [Sort],
  spellings: Spellings,
  name: Str,
  cards: [Size],
) {
  require every written, usual in spellings {
    was_written(sorts, usual) and is_same_name(written, usual)
  }

  require spells_a_pile(sorts, spellings, name, cards)
  claim is_name_for(sorts, name, cards)
}

pub proof fn suggestions_have_every_name(
  headings: [Text],
  ruled_out: Set<Text>?,
  suggestions: [Suggestion],
  sorts: [Sort],
  spellings: Spellings,
  cards: [Size],
) {
  require every written, usual in spellings { is_same_name(written, usual) }
  require leaves_no_name_out(suggestions, sorts, spellings, cards)
  require every suggestion in suggestions {
    headings.has(suggestion.heading) or ruled_out?.has(suggestion.heading) == true
  }

  claim has_every_name_for(headings, ruled_out, sorts, cards)

  prove every sort in sorts {
    every pile in sort.piles {
      if sort.is_handed_in and any card in cards { pile.cards.has(card) } {
        spellings.get(pile.name) is some(usual)
          and (headings.has(usual) or ruled_out?.has(usual) == true)
          and is_same_name(pile.name, usual)
      }
    }
  }
}

pub spec fn leaves_no_name_out(
  suggestions: [Suggestion],
  sorts: [Sort],
  spellings: Spellings,
  cards: [Size],
) -> Bool {
  every sort in sorts {
    every pile in sort.piles {
      if sort.is_handed_in and any card in cards { pile.cards.has(card) } {
        spellings.get(pile.name) is some(heading) and suggestions.map(it => it.heading).has(heading)
      }
    }
  }
}

spec fn have_any(piles: [Pile], cards: [Size]) -> Bool {
  any pile in piles {
    any card in cards { pile.cards.has(card) }
  }
}

spec fn has_names_of(
  found: Map<Text, Suggestion>,
  spellings: Spellings,
  piles: [Pile],
  cards: [Size],
) -> Bool {
  every pile in piles {
    if any card in cards { pile.cards.has(card) } {
      spellings.get(pile.name) is some(heading) and found.has(heading)
    }
  }
}
