// The menu that's proposed for the website.

// How often two groups' cards have to have shared a pile for the groups to be joined.
pub type Agreement = Int where 1 <= it <= 100, "Choose from 1 to 100 percent."

pub const usual_agreement = 40

// How many other headings come with each section. The rest are fetched when they're wanted.
pub const headings_at_hand = 6

// `headings` has each card's heading, at the card's position, so no card can be in two places.
pub data Menu { agreement: Agreement, headings: List<Text>, is_edited: Bool = false }

pub data Section { key heading: Text, cards: List<Size> }

// Gathers the cards under their headings. The sections are in the order of their first cards.
pub fn sections_of(headings: [Text]) -> List<Section> {
  // Every card has exactly one place, which is under its own heading.
  claim every card in 0..headings.size {
    result.sum(section => section.cards.count(other => other == card)) == 1
  }

  claim every section in result {
    every card in section.cards { headings.get(card) == section.heading }
  }

  var sections = List<Section>()
  for card, heading in headings {
    if sections.find_where(section => section.heading == heading) is some(at) {
      sections[at].cards.push(card)
    } else {
      sections.push(Section { heading, cards: [card] })
    }
  }

  sections
}

expect sections_of(["Cars", "Tax", "Cars"])
  == [Section { heading: "Cars", cards: [0, 2] }, Section { heading: "Tax", cards: [1] }]
