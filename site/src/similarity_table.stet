// Every pair's similarity, as a heat map. The cards are in the menu's order, so each section is a
// block on the diagonal.
import ../../share/pair_tally { Tally }
import ../../share/site_menu { sections_of }
import ../../src/results { Similarities }

// A figure from fewer people than this is flagged, since one of them could swing it.
const enough_people = 3

pub view SimilarityTable(found: Similarities, headings: List<Text>) {
  live sections = sections_of(headings)
  live order = @sections.flat_map(section => section.cards)
  live starts = Set.of(@sections.filter_map(section => section.cards.first()))

  <div class="row">
    <p class="muted">
      "Of the people who were dealt both cards, the percentage who put them in one pile."
    </p>
    <div class="legend end">
      <div>"0%" <span class="ramp"></span> "100%"</div>
      <div><span class="swatch untested">"–"</span> "Untested"</div>
      <div><span class="swatch thin"></span> "Under {enough_people} people"</div>
    </div>
  </div>
  <div class="matrix" role="region" aria-label="Similarity of each pair" tabindex="0">
    <table>
      <thead>
        <tr>
          <td></td>
          for card in @order {
            <th scope="col" class.starts={@starts.has(card)}><span>{found.titles[card]}</span></th>
          }
        </tr>
      </thead>
      <tbody>
        for card in @order row_height 30 {
          <tr class.starts={@starts.has(card)}>
            <th scope="row" data-tip="{found.titles[card]}, under {headings[card]}">
              <span>{found.titles[card]}</span>
            </th>
            for other in @order {
              if other == card {
                <td class="same" class.starts={@starts.has(other)}></td>
              } else {
                <PairCell
                  pair="{found.titles[card]} + {found.titles[other]}"
                  tally={found.tallies[card][other]}
                  starts_section={@starts.has(other)}
                />
              }
            }
          </tr>
        }
      </tbody>
    </table>
  </div>
}

view PairCell(pair: Str, tally: Tally, starts_section: Bool) {
  if tally.percent() is some(percent) {
    <td
      class="tested"
      class.strong={percent >= 60}
      class.never={percent == 0}
      class.thin={tally.dealt < enough_people}
      class.starts={starts_section}
      style.--share="{percent}%"
      data-tip="{pair}: {tally.together} of {tally.dealt}"
    >
      {percent}
    </td>
  } else {
    <td
      class="untested"
      class.starts={starts_section}
      aria-label="Untested"
      data-tip="{pair}: untested"
    >
      "–"
    </td>
  }
}
