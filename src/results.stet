// The similarity table of a closed study.
import server/backend { User }
import ../share/pair_tally { Tally }
import ./access
import ./similarity
import ./state { State }

// `tallies` has a row and a column for each of the `titles`. `set_aside_by` has how many people
// didn't know each card.
pub data Similarities { titles: List<Text>, tallies: List<List<Tally>>, set_aside_by: List<Int> }

export query similarities(user: User, db: State, study_id: Text) -> Similarities {
  claim succeeds == access.may_see_results(db, user, study_id)
  claim if succeeds {
    db.studies.row(study_id)?.cards.map(card => card.wording.title) == result.titles
      and result.tallies.size == result.titles.size
  }

  // Each pair's counts are exact, over this study's handed-in sorts that aren't left out.
  claim if succeeds {
    every a, row in result.tallies {
      row.size == result.titles.size
        and every b, tally in row { similarity.is_tally_of(tally, db.counted(study_id), a, b) }
    }
  }

  claim if succeeds {
    result.set_aside_by.size == result.titles.size and every card, people in result.set_aside_by {
      people == db.counted(study_id).count(sort => sort.set_aside.has(card))
    }
  }

  access.Findings { study, sorts, cleaning } = take access.findings(db, user, study_id)
  counted = cleaning.counted(sorts)
  Similarities {
    titles: study.cards.map(card => card.wording.title),
    tallies: similarity.tally_pairs(study.cards.size, counted),
    set_aside_by: List.filled_by(
      study.cards.size,
      card => counted.count(sort => sort.set_aside.has(card)),
    ),
  }
}
