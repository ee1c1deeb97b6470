// A study, as its researcher writes it.
import unicode
import ../share/limits { max_cards, max_hand_size }

// A form shows the message that follows each `where`.
pub type Title = Text
  where not unicode.trim(it).is_empty() and it.char_count() <= 80,
    "Enter a title of up to 80 characters."

pub type Instructions = Text
  where it.char_count() <= 600, "Keep the instructions to 600 characters."

pub type HandSize = Int where 2 <= it <= max_hand_size, "Deal each person from 2 to 40 cards."

pub data Details { title: Title, instructions: Instructions, hand_size: HandSize = 20 }

pub type Hint = Text where it.char_count() <= 160, "Keep the hint to 160 characters."

// The hint explains a service whose title people may not know.
pub data Wording { title: Title, hint: Hint }

pub data Card { key id: Text, wording: Wording }

pub type Stage = draft | open | closed

pub table Stage.may_become(self, next: Stage) -> Bool {
  :draft  | :draft or :open  => true
  :open   | :open or :closed => true
  :closed | :closed          => true
  _       | _                => false
}

// Once a study has opened its cards are fixed, so sorts and results know a card by its position.
pub data Study {
  researcher_id: Text,
  details: Details,
  cards: List<Card> = [],
  stage: Stage = :draft,
} where cards.size <= max_cards
