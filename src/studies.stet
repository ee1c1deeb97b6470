// A researcher's own studies.
import server/backend { Tx, User }
import ./access
import ./state { State }
import ./study { Details, Stage, Study }

pub data ListedStudy { key id: Text, title: Text, stage: Stage }

export query mine(user: User, db: State) -> List<ListedStudy> {
  access.own_studies(db, user)
    .map(((id, study)) => ListedStudy { id, title: study.details.title, stage: study.stage })
}

export mutation create(user: User, edit db: State, edit tx: Tx, details: Details) -> Text {
  access.check_researcher(user)
  id = tx.new_id()
  db.studies.insert(id, Study { researcher_id: user.id, details })
  id
}
