// Wherever people name something, what counts is how the name looks on a page.
import calls { Edit }
import json
import server/scenarios { anonymous }
import ../share/lookalikes
import ./account { signed_in }
import ./cards
import ./fixtures {
  closing, dealt_in, draft_study, handing_in, lay_out, open_study, researcher, sample_details,
  take_part, two_piles, money_cards,
}
import ./main { play }
import ./menus
import ./studies
import ./study { Details, Wording }

with scenarios

// A soft hyphen, zero-width characters, marks of direction and style, a filler, two controls,
// three marks of annotation and the placeholder for an object.
const unseen = characters(
  "\u{ad}\u{200b}\u{200d}\u{2060}\u{200e}\u{fe0f}\u{3164}\u{1}\u{7f}\u{fff9}\u{fffa}\u{fffb}\u{fffc}"
)

const spaces = characters(" \u{a0}\u{2003}\u{2800}")
const apostrophes = characters("'‘’")
const quote_marks = characters(`"“”`)

fn characters(text: Str) -> List<Text> { text.chars.list().map(char => "{char}") }

type OneUnseen = Int where 0 <= it < 13
type OneSpace = Int where 0 <= it < 4
type OneMark = Int where 0 <= it < 3

data Gap { unseen: OneUnseen, space: OneSpace }
type Gaps = List<Gap> where 1 <= it.size <= 4

const no_name = "Enter a name of up to 100 characters."

fn blank(gaps: Gaps) -> Text {
  gaps.map(gap => unseen[gap.unseen] + spaces[gap.space]).join("")
}

test "nothing can be given a name that looks blank" (gaps: Gaps) {
  set_time_limit(2m)
  play(() => {
    (name, rita, admin) = (blank(gaps), researcher(), signed_in("admin"))
    (draft, open) = (draft_study(rita), open_study(rita))
    card = copy rita.send(Server.studies.one(draft)).cards[0]
    details = Details { ..sample_details(), title: name }
    retitled = Edit.of(sample_details(), details)
    reworded = Edit.of(card.wording, Wording { title: name, hint: "" })
    ann = dealt_in(open, "ann")
    lay_out(ann, open, [(name, [0, 1, 2, 3])])

    // A page couldn't make the last two calls, since their type refuses the name.
    person = `{"name":` + json.encode(name) + `,"email":"bo@example.com",`
    refusals = [
      (ann.post_call(handing_in(ann, open)), "Give every pile a name."),
      (rita.post_call(Server.cards.add(draft, "{name}| A hint")), "Give every card a title."),
      (rita.post_call(Server.cards.reword(draft, card.id, reworded)), "Give every card a title."),
      (rita.post_call(Server.studies.create(details)), "Give the study a title."),
      (rita.post_call(Server.studies.describe(draft, retitled)), "Give the study a title."),
      (admin.post("/_calls/people/invite", person + `"role":"participant"}`), no_name),
      (anonymous().post("/_calls/account/join", person + `"password":"a-password"}`), no_name),
    ]
    for (reply, reason) in refusals { expect reply.status() == 400 and reply.contains(reason) }
  })
}

test "names that look the same are one name" (gaps: Gaps, inside: OneUnseen, marks: [OneMark; 3]) {
  set_time_limit(2m)
  play(() => {
    name = Text(`Pay "driver's" tax`)
    quoted = "{quote_marks[marks[0]]}driver{apostrophes[marks[1]]}s{quote_marks[marks[2]]}"
    lookalike = "{blank(gaps)}Pa{unseen[inside]}y{blank(gaps)}{quoted} tax"
    rita = researcher()
    draft = draft_study(rita, "{name}\nVote")
    card = copy rita.send(Server.studies.one(draft)).cards[1]
    reworded = Edit.of(card.wording, Wording { title: lookalike, hint: "" })
    expect rita.send(Server.cards.add(draft, lookalike)) fails e
      and e.message.starts_with("Two cards")
    expect rita.send(Server.cards.reword(draft, card.id, reworded)) fails e
      and e.message.starts_with("Two cards")

    id = open_study(rita)
    ann = dealt_in(id, "ann")
    lay_out(ann, id, [(name, [0, 1]), (lookalike, [2, 3])])
    expect ann.send(handing_in(ann, id)) fails e and e.message.starts_with("Two piles")

    take_part(id, "bo", [(name, [0, 1, 2, 3])])
    take_part(id, "cy", [(lookalike, [0, 1, 2, 3])])
    take_part(id, "di", [("Money", [0, 1, 2, 3])])
    rita.send(closing(rita, id))
    menu = rita.send(Server.menus.one(id))
    expect menu.suggestions.values().map(best => best.map(it => it.people)) == [[2, 1]]
  })
}

// Each row has the ways to write what a reader takes for one thing. The last two rows only look
// like the marks above them, and are left for a researcher to merge.
const alphabet: List<List<Text>> = [
  spaces,
  apostrophes,
  quote_marks,
  ["a", "A"],
  ["⠁"],
  ["`"],
  ["«"],
]

data Letter { row: u8, way: u8, hidden: OneUnseen? }

fn written(letters: [Letter]) -> Text {
  letters
    .map(letter => {
      ways = alphabet[letter.row % alphabet.size]
      ways[letter.way % ways.size] + (letter.hidden.map(at => unseen[at]) else "")
    })
    .join("")
}

// A digit for each letter's row, in words.
fn as_read(letters: [Letter]) -> List<Text> {
  digits = letters.map(letter => "{letter.row % alphabet.size}").join("")
  digits.split('0').list().filter(word => word != "").map(word => Text(word))
}

test "two names are the same just when they read the same" (letters: List<Letter>, other: Letter) {
  name = written(letters)
  expect lookalikes.looks_blank(name) == as_read(letters).is_empty()
  for at in 0..letters.size {
    var changed = copy letters
    changed[at] = other
    expect (lookalikes.key_of(written(changed)) == lookalikes.key_of(name))
      == (as_read(changed) == as_read(letters))
  }
}

test "a blank Braille cell is a space, and a placeholder doesn't show" {
  play(() => {
    rita = researcher()
    id = open_study(rita, money_cards)
    ann = dealt_in(id, "ann")
    for name in ["\u{2800}", "\u{fffc}", "\u{fff9}\u{2800}"] {
      lay_out(ann, id, two_piles(name, "Benefits"))
      expect ann.send(handing_in(ann, id)) fails e and e.message == "Give every pile a name."
    }

    lay_out(ann, id, two_piles("Pay\u{2800}tax", "Pay tax"))
    expect ann.send(handing_in(ann, id)) fails e and e.message.starts_with("Two piles")
    take_part(id, "bo", two_piles("🚗", "⠞⠁⠭"))
    expect rita.send(Server.cards.add(draft_study(rita, "Tax"), "Tax\u{2800}")) fails e
      and e.message.starts_with("Two cards")
  })
}
