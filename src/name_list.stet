// The names that people gave their piles, as a closed study's researcher sees them.
import fields
import text_search
import extra/data_table { Query, ServerPage }
import extra/text_order
import server/backend { User }
import ./access
import ./naming
import ./state { State }

pub data ListedName { heading: Text, people: Int }

pub ListedName is fields.Fields

export query page(user: User, db: State, study_id: Text, query: Query) -> ServerPage<ListedName> {
  claim succeeds == access.may_see_results(db, user, study_id)

  access.Findings { sorts, cleaning, .. } = take access.findings(db, user, study_id)
  var names = naming.count_writers(cleaning.counted(sorts))
    .map((heading, people) => ListedName { heading, people })

  words = query.search_words()
  names.retain(name => words.all(word => text_search.contains(name.heading, word)))

  // Each sort is stable, so it breaks the ties of the next.
  names.sort_by(name => name.heading[..])
  text_order.sort_by(edit names, name => name.heading)
  names.sort_by(name => -name.people)
  query.page_of(names)
}
