// The sorts that were handed in to a closed study, which its researcher can leave out or put back.
import calls
import fields
import extra/data_table { Query, ServerPage }
import server/backend { User }
import ../share/card_sort { Sort }
import ./access
import ./numbering { ShownPile }
import ./state { State }

pub data ListedSort {
  number: Int,
  pile_count: Int,
  piles: List<ShownPile>,
  set_aside: List<Size>,
  is_left_out: Bool,
}

pub ListedSort is fields.Fields

export query page(user: User, db: State, study_id: Text, query: Query) -> ServerPage<ListedSort> {
  claim succeeds == access.may_see_results(db, user, study_id)

  access.Findings { sorts, cleaning, .. } = access.findings(db, user, study_id)
  positions = numbering.in_order(sorts)
  var numbers: List<Size> = List.filled_by(positions.size, at => at + 1)
  order = query.order("number")
  direction = if order.is_descending { -1 } else { 1 }
  numbers.sort_by(number => {
    direction
      * if order.field == "pile_count" { sorts[positions[number - 1]].piles.size } else { number }
  })

  shown = query.page_of(numbers)
  rows = shown.rows.map(number => {
    at = positions[number - 1]
    piles = numbering.piles_of(sorts[at])
    ListedSort {
      number,
      pile_count: piles.size,
      piles,
      set_aside: numbering.set_aside_of(sorts[at]),
      is_left_out: cleaning.left_out.has(at),
    }
  })

  ServerPage { rows, total: shown.total, query: shown.query }
}

export mutation leave_out(user: User, edit db: State, study_id: Text, number: Int) {
  access.Findings { sorts, cleaning, .. } = access.findings(db, user, study_id)
  var left_out = cleaning.left_out
  left_out.add(position_of(sorts, number))
  check_some_count(sorts, left_out)
  save_left_out(edit db, user, study_id, left_out)
}

export mutation leave_out_below(user: User, edit db: State, study_id: Text, fewest_piles: Int) {
  spec handed_in = (old db).handed_in(study_id)
  spec was = left_out_in(old db, study_id)

  // It's refused just if no sort would count.
  claim succeeds
    == (access.may_see_results(old db, user, study_id)
      and any at, sort in handed_in { not was.has(at) and sort.piles.size >= fewest_piles })
  claim if succeeds {
    every at, sort in handed_in {
      left_out_in(db, study_id).has(at) == (was.has(at) or sort.piles.size < fewest_piles)
    }
  }

  access.Findings { sorts, cleaning, .. } = access.findings(db, user, study_id)
  left_out = with_those_below(cleaning.left_out, sorts, fewest_piles)
  check_some_count(sorts, left_out)
  save_left_out(edit db, user, study_id, left_out)
}

export mutation put_back(user: User, edit db: State, study_id: Text, number: Int) {
  access.Findings { sorts, cleaning, .. } = access.findings(db, user, study_id)
  var left_out = cleaning.left_out
  left_out.swap_remove(position_of(sorts, number))
  save_left_out(edit db, user, study_id, left_out)
}

export mutation put_back_all(user: User, edit db: State, study_id: Text) {
  claim succeeds == access.may_see_results(old db, user, study_id)
  claim if succeeds { left_out_in(db, study_id).is_empty() }

  save_left_out(edit db, user, study_id, Set())
}

fn with_those_below(take left_out: Set<Size>, sorts: [Sort], fewest_piles: Int) -> Set<Size> {
  claim every at, sort in sorts {
    result.has(at) == ((old left_out).has(at) or sort.piles.size < fewest_piles)
  }

  for done, sort in sorts {
    invariant every at, it in sorts {
      left_out.has(at) == ((old left_out).has(at) or (at < done and it.piles.size < fewest_piles))
    }

    if sort.piles.size < fewest_piles { left_out.add(done) }
  }

  left_out
}

fn position_of(sorts: [Sort], number: Int) -> Size {
  if not 1 <= number <= sorts.size { fail calls.invalid("This study has no such sort.") }
  numbering.in_order(sorts)[number - 1]
}

fn check_some_count(sorts: [Sort], left_out: Set<Size>) {
  if List.filled_by(sorts.size, at => left_out.has(at)).all(it => it) {
    fail calls.invalid("At least one sort has to count, so nothing more was left out.")
  }
}

fn save_left_out(edit db: State, user: User, study_id: Str, take left_out: Set<Size>) {
  var saved = access.own_cleaning(db, user, study_id)
  if left_out == saved.current.left_out { return }
  saved.current.left_out = left_out
  saved.recounts += 1
  db.cleanings.put(study_id, saved)
}

spec fn left_out_in(db: State, study_id: Str) -> Set<Size> {
  db.cleaning_of(study_id).current.left_out
}
