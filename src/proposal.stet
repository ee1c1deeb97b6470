// Turning everyone's sorts into a menu.
import ../share/card_sort { Sort }
import ../share/site_menu { Agreement, Menu }
import ./clustering
import ./naming
import ./similarity

// Groups that get the same heading are one section. Returns none if no card has been sorted.
pub fn propose(card_count: Size, sorts: [Sort], agreement: Agreement) -> Menu? {
  claim if result is some(menu) {
    menu.headings.size == card_count
      and every heading in menu.headings { naming.was_written(sorts, heading) }
  }

  spellings = naming.spellings_in(sorts)
  var headings: List<Text?> = List.filled(card_count, none)
  for group in clustering.cluster(similarity.tally_pairs(card_count, sorts), agreement) {
    suggestions = naming.suggest(sorts, spellings, group)
    best = suggestions.first() else continue
    for card in group { headings[card] = best.heading }
  }

  // A card that nobody sorted still needs a place, and the largest section is the likeliest.
  known = headings.filter_map(heading => heading)
  guess = try known.max_by(heading => known.count(other => other == heading))
  Menu { agreement, headings: headings.map(heading => heading else guess) }
}
