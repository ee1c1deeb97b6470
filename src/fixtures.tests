// The people and studies that the tests start from.
import calls { Seen }
import server/scenarios { TestClient }
import ./cards
import ./people { invited }
import ./studies { OwnStudy }
import ./study { Details }

pub fn researcher(name: Str = "rita") -> TestClient { invited(name, :researcher).0 }

pub fn sample_details(hand_size: Int = 4) -> Details {
  Details { title: "City services", instructions: "Sort them your way.", hand_size }
}

pub const four_cards = "License\nParking\nBirth\nMarriage"

// Returns the new study's id.
pub fn draft_study(owner: TestClient, lines: Str = four_cards, hand_size: Int = 4) -> Text {
  id = owner.send(Server.studies.create(sample_details(hand_size)))
  owner.send(Server.cards.add(id, lines))
  id
}

pub fn open_study(owner: TestClient, lines: Str = four_cards, hand_size: Int = 4) -> Text {
  id = draft_study(owner, lines, hand_size)
  owner.send(Server.studies.open(seen_study(owner, id)))
  id
}

pub fn seen_study(owner: TestClient, id: Str) -> Seen<OwnStudy> {
  Seen.of(owner.send(Server.studies.one(id)))
}
