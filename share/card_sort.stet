// One person's sort, and the steps that change it. The page takes each step at once, and the server
// takes the same step on the sort that's saved. A card is known by its position in the study.
import json { Json }
import unicode
import ./limits { max_hand_size }
import ./lookalikes { looks_blank }

pub type PileId = Text where it.size <= 36

// It's empty until the pile is named.
pub type PileName = Text where it.char_count() <= 60, "Keep a pile's name to 60 characters."

pub data Pile { key id: PileId, name: PileName = "", cards: List<Size> }

// `set_aside` has the cards that they don't know.
pub data Sort {
  hand: Set<Size>,
  piles: List<Pile> = [],
  set_aside: Set<Size> = Set(),
  is_handed_in: Bool = false,
}
  where hand.size <= max_hand_size
    and is_laid_out(hand, piles)
    and set_aside.all(card => hand.has(card) and not is_piled(piles, card))
    and (not is_handed_in or is_complete(hand, piles, set_aside))

// All of a sort is sent to its participant.
pub Sort is Json

// The `where` above is checked whenever a Sort is made or read. This shows that it asks enough.
pub proof fn keeps_its_rules(sort: Sort) {
  claim every pile in sort.piles {
    not pile.cards.is_empty() and every card in pile.cards { sort.hand.has(card) }
  }

  claim every card in sort.hand { sort.piles.flat_map(pile => pile.cards).count_of(card) <= 1 }
  claim every card in sort.set_aside {
    sort.hand.has(card) and every pile in sort.piles { not pile.cards.has(card) }
  }

  claim if sort.is_handed_in {
    (every card in sort.hand {
      sort.set_aside.has(card) or any pile in sort.piles { pile.cards.has(card) }
    }) and every pile in sort.piles { pile.name != "" }
  }
}

// The piles hold only cards that were dealt, each at most once, and none is empty.
fn is_laid_out(hand: Set<Size>, piles: [Pile]) -> Bool {
  piled = piles.flat_map(pile => pile.cards)
  piled.all(card => hand.has(card))
    and Set.of(piled).size == piled.size
    and piles.all(pile => not pile.cards.is_empty())
}

fn is_complete(hand: Set<Size>, piles: [Pile], set_aside: Set<Size>) -> Bool {
  hand.all(card => is_piled(piles, card) or set_aside.has(card))
    and piles.all(pile => not pile.name.is_empty())
}

fn is_piled(piles: [Pile], card: Size) -> Bool { piles.any(pile => pile.cards.has(card)) }

// The results treat any other card as though it wasn't dealt.
pub fn Sort.knows(self, card: Size) -> Bool { @hand.has(card) and not @set_aside.has(card) }

pub fn Sort.unsorted(self) -> List<Size> {
  // So each card of the hand is still to sort, in a pile or set aside, and never two of those.
  claim every card in @hand {
    Int(result.has(card))
        + Int(any pile in @piles { pile.cards.has(card) })
        + Int(@set_aside.has(card))
      == 1
  }

  @hand.keys().filter(card => @knows(card) and not is_piled(@piles, card))
}

// Says what has to be done before the sort can be handed in, if anything does.
pub fn Sort.what_is_left(self) -> Text? {
  left = @unsorted().size
  if left > 0 {
    return "You still have {left.with_noun("card", "cards")} to sort."
  }

  if @piles.any(pile => looks_blank(pile.name)) { return "Give every pile a name." }

  var names = Set<Text>()
  for pile in @piles {
    if not names.add(lookalikes.key_of(pile.name)) {
      return "Two piles are called “{pile.name}”. Rename one, or put their cards together."
    }
  }

  none
}

// `place` starts the pile if there's none with that id. The card goes just before the card
// `before`, or else last. `pick_up` also brings back a card that's set aside. `rename_from` is for
// a name that's saved late, and does nothing if the pile has been given another since.
pub type Step =
  | place(card: Size, pile_id: PileId, before: Size?)
  | pick_up(card: Size)
  | set_aside(card: Size)
  | rename(pile_id: PileId, name: PileName)
  | rename_from(pile_id: PileId, was: PileName, name: PileName)
  | break_up(pile_id: PileId)

// Returns none if the sort has been handed in, or doesn't have the step's card or pile.
pub fn Sort.after(self, step: Step) -> Sort? {
  claim if result is some(next) { next.hand == @hand and not next.is_handed_in }
  claim if step is :set_aside(card) {
    (result is not none) == (@hand.has(card) and not @is_handed_in)
  }

  // A card is set aside only by choice, and stays so until it's moved.
  claim if result is some(next) {
    every card in @hand {
      next.set_aside.has(card) == match step {
        :set_aside(moved) if moved == card => true
        :place(moved, _, _) | :pick_up(moved) if moved == card => false
        else => @set_aside.has(card)
      }
    }
  }

  if @is_handed_in { return none }
  var piles = copy @piles, set_aside = copy @set_aside
  match step {
    :place(card, pile_id, before) => {
      if not @hand.has(card) { return none }
      take_out(edit piles, edit set_aside, card)
      put_in(edit piles, card, pile_id, before)
    }
    :pick_up(card) => take_out(edit piles, edit set_aside, card)
    :set_aside(card) => {
      if not @hand.has(card) { return none }
      take_out(edit piles, edit set_aside, card)
      set_aside.add(card)
    }
    :rename(pile_id, name) => {
      at = try piles.find_where(pile => pile.id == pile_id)
      piles[at].name = try PileName.of(tidy(name))
    }
    :rename_from(pile_id, was, name) => {
      at = try piles.find_where(pile => pile.id == pile_id)
      if piles[at].name == was { piles[at].name = try PileName.of(tidy(name)) }
    }
    :break_up(pile_id) => piles.retain(pile => pile.id != pile_id)
  }

  piles.retain(pile => not pile.cards.is_empty())
  Sort { hand: @hand, piles, set_aside }
}

fn take_out(edit piles: List<Pile>, edit set_aside: Set<Size>, card: Size) {
  set_aside.swap_remove(card)
  for edit pile in piles { pile.cards.retain(other => other != card) }
}

fn put_in(edit piles: List<Pile>, card: Size, pile_id: PileId, before: Size?) {
  if edit piles.first_where(it => it.id == pile_id) is some(pile) {
    at = pile.cards.find_where(other => other == before) else pile.cards.size
    pile.cards.insert(at, card)
  } else {
    piles.push(Pile { id: pile_id, cards: [card] })
  }
}

// Names that differ only in their spacing look the same on a page, so they're saved the same.
pub fn tidy(name: Str) -> Text {
  var spaced = ""
  for char in unicode.trim(name).chars {
    if not char.is_space() {
      spaced.push_char(char)
    } else if not spaced.ends_with(" ") {
      spaced.push(' ')
    }
  }

  spaced
}
