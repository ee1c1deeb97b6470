// How far a study has got. This is worked out from hands alone, so it says nothing about piles.
// A card that was set aside counts as not dealt.
import fields
import server/backend { User }
import ./access
import ./cleaning { Cleaning }
import ./dealing { HandSummary }
import ./state { State }
import ./study { Study }

// `handed_in` includes the sorts that are left out, and the pairs and the cards don't.
pub data Progress {
  handed_in: Int,
  left_out: Int = 0,
  recounts: Int = 0,  // This goes up whenever other sorts count.
  unfinished: Int,
  tested_pairs: Int,
  untested_pairs: Int,
  cards: List<CardProgress>,
}

pub data CardProgress { title: Text, sorted_by: Int, untested_pairs: Int }

pub CardProgress is fields.Fields

export query so_far(user: User, db: State, study_id: Text) -> Progress {
  spec sorts = db.all_sorts_in(study_id)
  claim succeeds == access.is_researcher_of(db, user, study_id)
  claim if succeeds {
    result.handed_in == sorts.count(sort => sort.is_handed_in)
      and result.unfinished == sorts.size - result.handed_in
  }

  // While it's open, a card is "sorted by" those who handed it in on a pile.
  claim if succeeds and db.studies.row(study_id)?.stage == :open {
    every card, it in result.cards {
      it.sorted_by == sorts.count(
        sort => sort.is_handed_in and sort.hand.has(card) and not sort.set_aside.has(card)
      )
    }
  }

  study = access.own_study(db, user, study_id)
  hands = access.hands(db, study_id, :as_counted)
  prove every sort in sorts {
    every card: Int {
      if sort.is_handed_in {
        access.hand_of(sort, :as_counted).cards.has(card)
          == (sort.hand.has(card) and not sort.set_aside.has(card))
      }
    }
  }

  if study.stage != :closed { return Progress(study, hands) }
  saved = access.own_cleaning(db, user, study_id)
  Progress { ..Progress(study, hands, saved.current), recounts: saved.recounts }
}

pub fn Progress.new(
  study: Study,
  hands: [HandSummary],
  cleaning: Cleaning = Cleaning(),
) -> Progress {
  claim result.handed_in == hands.count(hand => hand.is_handed_in)
  claim result.unfinished == hands.size - result.handed_in
  claim if cleaning.left_out.is_empty() {
    every card, it in result.cards {
      it.sorted_by == hands.count(hand => hand.is_handed_in and hand.cards.has(card))
    }
  }

  finished = hands.filter(hand => hand.is_handed_in)
  handed_in = finished.size
  counted = cleaning.counted(finished)
  prove if cleaning.left_out.is_empty() { identical(counted, hands.filter(it => it.is_handed_in)) }
  card_count = study.cards.size
  weights = dealing.pair_weights(card_count, counted)

  cards = List.filled_by(card_count, card => CardProgress {
    title: study.cards[card].wording.title,
    sorted_by: counted.count(hand => hand.cards.has(card)),
    untested_pairs: count_strangers(weights[card], card),
  })

  // Each pair is counted by both of its cards.
  untested_pairs = cards.sum(card => card.untested_pairs) / 2
  Progress {
    handed_in,
    left_out: handed_in - counted.size,
    unfinished: hands.size - handed_in,
    tested_pairs: card_count * (card_count - 1) / 2 - untested_pairs,
    untested_pairs,
    cards,
  }
}

// Whether results would have fewer sorts behind them, fewer pairs tested or more cards unsorted.
pub fn Progress.is_behind(self, other: Progress) -> Bool {
  @handed_in < other.handed_in
    or @tested_pairs < other.tested_pairs
    or @unsorted_cards() > other.unsorted_cards()
}

fn Progress.unsorted_cards(self) -> Int { @cards.count(card => card.sorted_by == 0) }

// How many other cards this one has never been dealt with.
fn count_strangers(weights: [Int], card: Size) -> Int {
  var count = 0
  for other, weight in weights {
    if other != card and weight == 0 { count += 1 }
  }

  count
}
