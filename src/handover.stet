// Taking over the studies of a researcher who has left.
import server/backend { Staff, Tx }
import ./access
import ./roles { Role }
import ./state { database, State }
import ./study { Stage, Study }

pub data LeftStudy { key id: Text, title: Text, stage: Stage }

export query left_behind(admin: Staff) -> List<LeftStudy> {
  access.studies_left_behind(database.state(), database.members(), admin)
    .map(((id, study)) => LeftStudy { id, title: study.details.title, stage: study.stage })
}

export mutation take_over(admin: Staff, edit db: State, edit tx: Tx, id: Text) {
  // A study is never taken from a researcher who can still work on it.
  claim if succeeds {
    (old db).studies.row(id) is some(taken)
      and (if (old tx).members.get(taken.researcher_id) is some(member) {
        member.disabled or member.role < Role.researcher.rank()
      })
  }

  study = access.study_to_take_over(db, tx, admin, id)
  db.studies.put(id, Study { ..study, researcher_id: tx.user_id })
}
