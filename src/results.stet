// The similarity table of a closed study.
import server/backend { User }
import ../share/pair_tally { Tally }
import ./access
import ./similarity
import ./state { State }

// `tallies` has a row and a column for each of the `titles`.
pub data Similarities { titles: List<Text>, tallies: List<List<Tally>> }

export query similarities(user: User, db: State, study_id: Text) -> Similarities {
  access.Findings { study, sorts } = access.findings(db, user, study_id)
  Similarities {
    titles: study.cards.map(card => card.wording.title),
    tallies: similarity.tally_pairs(study.cards.size, sorts),
  }
}
