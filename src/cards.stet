// Writing the cards of a draft.
import calls { Edit, Seen }
import unicode
import server/backend { Tx, User }
import ../share/limits { max_cards }
import ../share/lookalikes { looks_blank }
import ./access
import ./state { State }
import ./study { Card, Hint, Title, Wording }

// Adds a card for each line. If any line is refused, none is added.
export mutation add(user: User, edit db: State, edit tx: Tx, study_id: Text, lines: Text) {
  var study = access.own_draft(db, user, study_id)
  if looks_blank(lines) { fail calls.invalid("Write at least one card.") }

  for index, line in lines.lines() {
    if looks_blank(line) { continue }
    wording = read_line(line) else fail calls.invalid(
      "Line {index + 1} needs a title of up to 80 characters, and a hint of no more than 160."
    )
    check_title(study.cards, wording.title)
    if study.cards.size >= max_cards {
      fail calls.invalid("A study can have up to {max_cards} cards.")
    }

    study.cards.push(Card { id: tx.new_id(), wording })
  }

  db.studies.put(study_id, study)
}

export mutation reword(
  user: User,
  edit db: State,
  study_id: Text,
  card_id: Text,
  change: Edit<Wording>,
) -> Wording {
  var study = access.own_draft(db, user, study_id)
  at = study.cards.find_where(card => card.id == card_id)
    else fail calls.not_found("That card has been removed.")
  wording = change.over(study.cards[at].wording)
  check_title(study.cards.filter(card => card.id != card_id), wording.title)
  study.cards[at].wording = wording
  db.studies.put(study_id, study)
  wording
}

export mutation remove(user: User, edit db: State, study_id: Text, seen: Seen<Card>) {
  var study = access.own_draft(db, user, study_id)
  at = study.cards.find_where(card => card.id == seen.value.id) else return
  seen.check_unchanged(study.cards[at])
  _ = study.cards.remove(at)
  db.studies.put(study_id, study)
}

// A hint follows a bar, or the tab that a spreadsheet puts between two copied columns.
fn read_line(line: Str) -> Wording? {
  (title, hint) = if line.has('\t') { line.cut('\t') } else { line.cut('|') }
  Wording {
    title: try Title.of(unicode.trim(title)),
    hint: try Hint.of(unicode.trim(hint else "")),
  }
}

// People have to be able to read a card, and to tell it from the others.
fn check_title(others: [Card], title: Str) {
  if looks_blank(title) { fail calls.invalid("Give every card a title.") }
  title_key = lookalikes.key_of(title)
  if others.any(card => lookalikes.key_of(card.wording.title) == title_key) {
    fail calls.invalid("Two cards can't both be called “{title}”.")
  }
}
