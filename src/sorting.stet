// Taking part in a study.
import calls { Seen }
import server/backend { After, Tx, User }
import server/private_rows { Private }
import ../share/card_sort { Sort, Step }
import ./access
import ./dealing
import ./state { State }
import ./study { Study, Wording }

pub type Standing = not_started | sorting | handed_in

// A study, as a participant sees it.
pub data Offer {
  key id: Text,
  title: Text,
  instructions: Text,
  hand_size: Int,
  is_open: Bool,
  standing: Standing,
}

// `cards` has only those that were dealt.
pub data Desk { offer: Offer, sort: Sort?, cards: List<DealtCard> }
pub data DealtCard { key number: Size, wording: Wording }

fn Offer.new(id: Str, study: Study, sort: Sort?) -> Offer {
  Offer {
    id,
    title: study.details.title,
    instructions: study.details.instructions,
    hand_size: min(study.details.hand_size, study.cards.size),
    is_open: study.stage == :open,
    standing: match sort?.is_handed_in {
      none => :not_started
      some(false) => :sorting
      some(true) => :handed_in
    },
  }
}

export query offers(user: User, db: State) -> List<Offer> {
  access.studies_for(db, user).map(((id, study)) => Offer(id, study, access.own_sort(db, user, id)))
}

export query desk(user: User, db: State, study_id: Text) -> Desk {
  study = access.study_to_see(db, user, study_id)
  Desk(study_id, study, access.own_sort(db, user, study_id))
}

fn Desk.new(id: Str, study: Study, sort: Sort?) -> Desk {
  cards = sort?.hand.map(number => DealtCard { number, wording: study.cards[number].wording })
  Desk { offer: Offer(id, study, sort), sort, cards: cards else [] }
}

// A transaction can't draw a random number, so Dealing's `save` is the transaction.
export mutation begin(_user: User, study_id: Text) -> After<Dealing, ()> {
  After(Dealing { study_id, seed: Random.below(1 << 48) })
}

pub data Dealing { study_id: Text, seed: Int }

pub Dealing is backend.Change {
  // Someone who asks again keeps the hand that they have.
  fn save(self, user: User, edit db: State, edit _tx: Tx) {
    claim succeeds == access.may_sort(old db, user, @study_id)
    claim if succeeds { db.sorts.has((@study_id, user.id)) }
    claim if saved_sort(old db, user, @study_id) is not none { identical(db, old db) }

    study = access.study_to_sort(db, user, @study_id)
    if db.sorts.has((@study_id, user.id)) { return }
    earlier = access.hands(db, @study_id, :as_dealt)
    hand = dealing.deal(study.cards.size, study.details.hand_size, earlier, @seed)
    save_sort(edit db, user, @study_id, Sort { hand })
  }
}

// Each step is saved by itself, so two tabs don't undo each other's work.
export mutation arrange(user: User, edit db: State, study_id: Text, step: Step) {
  spec wanted = saved_sort(old db, user, study_id)?.after(step)
  claim succeeds == (access.may_sort(old db, user, study_id) and wanted is not none)
  claim if succeeds { identical(saved_sort(db, user, study_id), wanted) }

  sort = sort_to_change(db, user, study_id)
  if sort.is_handed_in {
    fail calls.invalid("You've handed this sort in. Take it back to change it.")
  }

  next = sort.after(step) else fail calls.invalid("That card or pile isn't in your sort.")
  save_sort(edit db, user, study_id, next)
}

// allow(mass-assignment): the sort that's sent is only compared with the saved one.
export mutation hand_in(user: User, edit db: State, study_id: Text, seen: Seen<Sort>) {
  claim succeeds
    == (access.may_sort(old db, user, study_id)
      and saved_sort(old db, user, study_id) is some(was)
      and was == seen.value
      and was.what_is_left() is none)
  claim if succeeds { only_sets_handed_in(old db, db, user, study_id, true) }

  sort = sort_to_change(db, user, study_id)
  seen.check_unchanged(sort, "Your sort has changed since you saw it. Look it over, and try again.")
  if sort.what_is_left() is some(reason) { fail calls.invalid(reason) }
  save_sort(edit db, user, study_id, Sort { ..sort, is_handed_in: true })
}

// The sort doesn't count until it's handed in again.
export mutation take_back(user: User, edit db: State, study_id: Text) {
  claim succeeds
    == (access.may_sort(old db, user, study_id) and saved_sort(old db, user, study_id) is not none)
  claim if succeeds { only_sets_handed_in(old db, db, user, study_id, false) }

  sort = sort_to_change(db, user, study_id)
  save_sort(edit db, user, study_id, Sort { ..sort, is_handed_in: false })
}

spec fn saved_sort(db: State, user: User, study_id: Text) -> Sort? {
  stored = try db.sorts.row((study_id, user.id))
  if stored.owner == user.id { state.opened(stored) } else { none }
}

spec fn only_sets_handed_in(
  before: State,
  after: State,
  user: User,
  study_id: Text,
  is_handed_in: Bool,
) -> Bool {
  saved_sort(before, user, study_id) is some(was)
    and saved_sort(after, user, study_id) is some(now)
    and after.sorts.differs_only_at(before.sorts, (study_id, user.id))
    and identical(now.hand, was.hand)
    and now.piles == was.piles
    and identical(now.set_aside, was.set_aside)
    and now.is_handed_in == is_handed_in
}

fn sort_to_change(db: State, user: User, study_id: Str) -> Sort {
  _ = access.study_to_sort(db, user, study_id)
  access.own_sort(db, user, study_id)
    else fail calls.invalid("You haven't been dealt your cards yet.")
}

fn save_sort(edit db: State, user: User, study_id: Str, take sort: Sort) {
  db.sorts.put((study_id, user.id), Private(user.id, sort))
}
