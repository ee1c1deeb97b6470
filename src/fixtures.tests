// The people and studies that the tests start from.
import calls { ExportCall, Seen }
import server/scenarios { TestClient }
import ../share/card_sort { Pile, Sort }
import ./account { joined }
import ./cards
import ./people { invited }
import ./sorting
import ./studies { OwnStudy }
import ./study { Details }

pub fn researcher(name: Str = "rita") -> TestClient { invited(name, :researcher).0 }

pub fn sample_details(hand_size: Int = 4) -> Details {
  Details { title: "City services", instructions: "Sort them your way.", hand_size }
}

pub const four_cards = "License\nParking\nBirth\nMarriage"

// Returns the new study's id.
pub fn draft_study(owner: TestClient, lines: Str = four_cards, hand_size: Int = 4) -> Text {
  id = owner.send(Server.studies.create(sample_details(hand_size)))
  owner.send(Server.cards.add(id, lines))
  id
}

pub fn open_study(owner: TestClient, lines: Str = four_cards, hand_size: Int = 4) -> Text {
  id = draft_study(owner, lines, hand_size)
  owner.send(Server.studies.open(seen_study(owner, id)))
  id
}

pub fn seen_study(owner: TestClient, id: Str) -> Seen<OwnStudy> {
  Seen.of(owner.send(Server.studies.one(id)))
}

// Each pile's name, and the cards that go in it if they're dealt.
pub type Plan = List<(Text, List<Size>)>

pub const cars_and_family: Plan = [("Cars", [0, 1]), ("Family", [2, 3])]

pub fn dealt_in(study_id: Str, name: Str) -> TestClient {
  person = joined(name)
  person.send(Server.sorting.begin(study_id))
  person
}

pub fn sort_of(person: TestClient, study_id: Str) -> Sort {
  person.send(Server.sorting.desk(study_id)).sort else panic("they have no hand")
}

pub fn lay_out(person: TestClient, study_id: Str, plan: Plan) {
  hand = sort_of(person, study_id).hand
  for pile, (name, wanted) in plan {
    held = wanted.filter(card => hand.has(card))
    for card in held {
      person.send(Server.sorting.arrange(study_id, :place(card, "{pile}", none)))
    }

    if not held.is_empty() {
      person.send(Server.sorting.arrange(study_id, :rename("{pile}", name)))
    }
  }
}

pub fn handing_in(person: TestClient, study_id: Str) -> ExportCall<()> {
  Server.sorting.hand_in(study_id, Seen.of(sort_of(person, study_id)))
}

// Has someone join, sort their cards and hand them in.
pub fn take_part(study_id: Str, name: Str, plan: Plan) -> ignorable TestClient {
  person = dealt_in(study_id, name)
  lay_out(person, study_id, plan)
  person.send(handing_in(person, study_id))
  person
}

// A sort that's handed in, by someone who was dealt just the cards in these piles.
pub fn finished(plan: Plan) -> Sort {
  piles = plan.map(((name, held)) => Pile { id: "{held[0]}", name, cards: held })
  Sort { hand: Set.of(piles.flat_map(pile => pile.cards)), piles, is_handed_in: true }
}

type OneOfEight = Int where 0 <= it < 8
type OneOfFour = Int where 0 <= it < 4

// Generated tests make a sort of up to eight cards from a list of these.
pub data Placing { card: OneOfEight, pile: OneOfFour }

pub fn sorts_from(people: [List<Placing>]) -> List<Sort> {
  people.filter(placings => not placings.is_empty()).map(placings => {
    var plan: Plan = [("Cars", []), ("Family", []), ("Money", []), ("Home", [])]
    var dealt = Set<Size>()
    for placing in placings {
      if dealt.add(placing.card) { plan[placing.pile].1.push(placing.card) }
    }

    finished(plan.filter(((_, held)) => not held.is_empty()))
  })
}
