// Which names a section of a menu may take. Offering, choosing and splitting off all go by
// `verdict`.
import ../share/card_sort { Sort }
import ../share/lookalikes { key_of }
import ../share/site_menu { Section, headings_at_hand }
import ./cleaning { Cleaned }
import ./naming { Suggestion }

pub type HeadingChoices {
  sorts: List<Sort>,
  spellings: naming.Spellings,
  struck: Set<Text>,
  in_use: Map<Text, Keys>,  // by heading
}
  claim every name, usual in @spellings {
    naming.was_written(@sorts, usual) and naming.is_same_name(name, usual)
  }
  claim every heading, keys in @in_use { naming.has_key(heading, keys.as_written) }

// A heading stays as it was written, though its name may since have been merged, or have another
// commonest spelling. So names are compared with its keys.
data Keys { as_written: Text, as_merged: Text }

pub fn HeadingChoices.new(headings: [Text], take cleaned: Cleaned) -> HeadingChoices {
  claim every heading in headings { result.in_use.has(heading) }

  Cleaned { sorts, names } = take cleaned
  spellings = naming.spellings_in(sorts)
  in_use = Map.of(headings, heading => {
    (heading, Keys { as_written: key_of(heading), as_merged: names.name_key(heading) })
  })

  HeadingChoices { sorts, spellings, struck: names.struck, in_use }
}

// A section may take a name that's `free`. One that's `taken` heads another section.
pub type Verdict = free | own(is_struck: Bool) | struck | taken

// `heading` is the section's, or none for a new section.
pub fn HeadingChoices.verdict(self, name: Str, heading: Str? = none) -> Verdict {
  key = key_of(name)
  if heading is some(own) and @in_use.get(own)?.as_written == key { return :own(@struck.has(name)) }
  if @struck.has(name) { return :struck }
  if @in_use.has(name) and name != heading { return :taken }
  if @in_use.any((other, keys) => keys.as_merged == key and other != heading) { return :taken }
  :free
}

// Returns none if no sort that counts has this spelling.
pub fn HeadingChoices.usual_spelling(self, name: Str) -> Text? { @spellings.get(name) }

// The names of the piles that had any of these cards, with the best first.
pub fn HeadingChoices.given_to(self, cards: [Size]) -> List<Suggestion> {
  claim every it in result { naming.is_name_for(@sorts, it.heading, cards) }

  given = naming.suggest(@sorts, @spellings, cards)
  prove every it in given { naming.is_name_for(@sorts, it.heading, cards) } by {
    naming.spelling_keeps_the_name(@sorts, @spellings, it.heading, cards)
  }

  given
}

// The section's own name, spelled as its heading is, among the best few that it may take.
pub fn HeadingChoices.at_hand(self, section: Section) -> List<Suggestion> {
  own_spelling = @usual_spelling(section.heading)
  var kept = List<Suggestion>(), others = 0
  for suggestion in @given_to(section.cards) {
    // A verdict is slow, and there can be thousands of names.
    if others == headings_at_hand and suggestion.heading != own_spelling { continue }
    match @verdict(suggestion.heading, section.heading) {
      :own(_) => kept.push(Suggestion { ..suggestion, heading: section.heading })
      :free => {
        kept.push(suggestion)
        others += 1
      }
      :struck | :taken => {}
    }
  }

  kept
}
