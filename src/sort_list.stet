// The sorts that were handed in to a closed study, as its researcher sees them.
import fields
import extra/data_table { Query, ServerPage }
import server/backend { User }
import ./access
import ./numbering { ShownPile }
import ./state { State }

pub data ListedSort { number: Int, pile_count: Int, piles: List<ShownPile> }

pub ListedSort is fields.Fields

export query page(user: User, db: State, study_id: Text, query: Query) -> ServerPage<ListedSort> {
  claim succeeds == access.may_see_results(db, user, study_id)

  sorts = access.findings(db, user, study_id).sorts
  positions = numbering.in_order(sorts)
  var numbers: List<Size> = List.filled_by(positions.size, at => at + 1)
  order = query.order("number")
  direction = if order.is_descending { -1 } else { 1 }
  numbers.sort_by(number => {
    direction
      * if order.field == "pile_count" { sorts[positions[number - 1]].piles.size } else { number }
  })

  shown = query.page_of(numbers)
  rows = shown.rows.map(number => {
    sort = sorts[positions[number - 1]]
    ListedSort { number, pile_count: sort.piles.size, piles: numbering.piles_of(sort) }
  })

  ServerPage { rows, total: shown.total, query: shown.query }
}
