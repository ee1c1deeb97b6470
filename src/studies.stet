// A researcher's own studies.
import calls { Edit, Seen }
import server/backend { Tx, User }
import ../share/card_sort { Sort }
import ../share/lookalikes { looks_blank }
import ../share/site_menu { usual_agreement }
import ./access
import ./naming
import ./progress { Progress }
import ./proposal
import ./state { State }
import ./study { Card, Details, Stage, Study }

pub data ListedStudy { key id: Text, title: Text, stage: Stage, card_count: Int, handed_in: Int }

pub data OwnStudy { id: Text, details: Details, cards: List<Card>, stage: Stage }

fn OwnStudy.new(id: Str, study: Study) -> OwnStudy {
  OwnStudy { id, details: study.details, cards: study.cards, stage: study.stage }
}

export query mine(user: User, db: State) -> List<ListedStudy> {
  access.own_studies(db, user).map(((id, study)) => ListedStudy {
    id,
    title: study.details.title,
    stage: study.stage,
    card_count: study.cards.size,
    handed_in: access.hands(db, id, :as_dealt).count(hand => hand.is_handed_in),
  })
}

export query one(user: User, db: State, id: Text) -> OwnStudy {
  OwnStudy(id, access.own_study(db, user, id))
}

export mutation create(user: User, edit db: State, edit tx: Tx, details: Details) -> Text {
  access.check_researcher(user)
  check_title(details)
  id = tx.new_id()
  db.studies.insert(id, Study { researcher_id: user.id, details })
  id
}

export mutation describe(user: User, edit db: State, id: Text, change: Edit<Details>) -> Details {
  var study = access.own_draft(db, user, id)
  study.details = change.over(study.details)
  check_title(study.details)
  db.studies.put(id, study)
  study.details
}

// This isn't part of the type Title, so that titles which are already saved can still be read.
fn check_title(details: Details) {
  if looks_blank(details.title) { fail calls.invalid("Give the study a title.") }
}

// The cards can't be changed afterward, so this is refused if they aren't the ones that were shown.
export mutation open(user: User, edit db: State, seen: Seen<OwnStudy>) {
  id = seen.value.id
  study = access.own_draft(db, user, id)
  seen.check_unchanged(OwnStudy(id, study))
  if study.cards.size < 2 {
    fail calls.invalid("Write at least two cards before you open the study.")
  }

  db.studies.put(id, Study { ..study, stage: :open })
}

// `shown` is what the researcher was warned of. Sorts can be taken back, so this is refused if the
// study has fallen behind that. It needn't match, or a busy study could never be closed.
export mutation close(user: User, edit db: State, id: Text, shown: Progress) {
  spec card_count = (old db).studies.row(id)?.cards.size else 0
  spec handed_in = (old db).handed_in(id)
  claim succeeds
    == (access.is_researcher_of(old db, user, id)
      and (old db).studies.row(id) is some(was)
      and was.stage == :open
      and not progress_of(was, handed_in).is_behind(shown)
      and any card in 0..card_count { naming.was_sorted(handed_in, card) })

  claim if succeeds { handed_in.size >= shown.handed_in }

  // The menu is proposed from all of this study's sorts.
  claim if succeeds {
    db.studies.row(id)?.stage == :closed
      and db.menus.row(id) == proposal.propose(card_count, handed_in, usual_agreement)
  }

  study = access.own_study(db, user, id)
  if study.stage != :open { fail calls.invalid("This study isn't open.") }

  // The sorts can only be read once it's closed. Failing undoes that.
  db.studies.put(id, Study { ..study, stage: :closed })
  sorts = access.findings(db, user, id).sorts
  if progress_of(study, sorts).is_behind(shown) {
    fail calls.invalid(
      "Someone has taken their sort back. Check the counts before you close the study."
    )
  }

  menu = proposal.propose(study.cards.size, sorts, usual_agreement) else fail calls.invalid(
    "Nobody has handed in a sort with a pile yet, so there would be no menu."
  )
  db.menus.put(id, menu)
}

fn progress_of(study: Study, handed_in: [Sort]) -> Progress {
  Progress(study, handed_in.map(sort => access.read_hand(sort, :as_counted)))
}

export mutation delete(user: User, edit db: State, seen: Seen<OwnStudy>) {
  id = seen.value.id
  seen.check_unchanged(OwnStudy(id, access.own_study(db, user, id)))
  db.studies.remove(id)
  db.menus.remove(id)
  db.cleanings.remove(id)
  _ = db.sorts.remove_range(:under(id))
}
