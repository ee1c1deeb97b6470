// A closed study's menu.
import server/backend { User }
import ../share/site_menu { sections_of }
import ./access
import ./naming { Suggestion }
import ./state { State }

const suggestions_shown = 6

// `suggestions` has the best names for each section, by its heading.
pub data ShownMenu {
  agreement: Int,
  headings: List<Text>,
  is_edited: Bool,
  suggestions: Map<Text, List<Suggestion>>,
}

export query one(user: User, db: State, study_id: Text) -> ShownMenu {
  site_menu.Menu { agreement, headings, is_edited } = access.own_menu(db, user, study_id)
  sorts = access.findings(db, user, study_id).sorts
  spellings = naming.spellings_in(sorts)

  var suggestions = Map<Text, List<Suggestion>>()
  for section in sections_of(headings) {
    var best = naming.suggest(sorts, spellings, section.cards)
    best.retain(it => it.heading == section.heading or not headings.has(it.heading))
    best.truncate(suggestions_shown)
    suggestions[section.heading] = best
  }

  ShownMenu { agreement, headings, is_edited, suggestions }
}
