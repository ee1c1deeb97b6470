// The similarity table as a list that can be searched, with the counts behind each figure.
import fields
import extra/data_table { DataTable }
import ../../src/results { Similarities }

// `similarity` is none for a pair that's untested.
pub data Pair { id: Text, first: Text, second: Text, similarity: Int?, together: Int, dealt: Int }

pub Pair is fields.Fields

pub fn pairs_of(found: Similarities) -> List<Pair> {
  var pairs = List<Pair>()
  for card, row in found.tallies {
    for other in card + 1..row.size {
      tally = row[other]
      pairs.push(Pair {
        id: "{card}-{other}",
        first: found.titles[card],
        second: found.titles[other],
        similarity: tally.percent(),
        together: tally.together,
        dealt: tally.dealt,
      })
    }
  }

  pairs
}

pub view PairList(found: Similarities) {
  live pairs = pairs_of(found)
  live columns = [
    data_table.column("first", "Card", cell_class: "wrap"),
    data_table.column("second", "Other card", cell_class: "wrap"),
    data_table.column("together", "In one pile", searchable: false),
    data_table.column("dealt", "Dealt both", searchable: false),
    data_table.column("similarity", "Similarity", searchable: false),
  ]
  live table =
    data_table.table(@pairs, pair => pair.id, @columns, default_sort: "-similarity,-dealt")

  <DataTable table={@table} label="Pairs of cards">
    view cell(pair, field) {
      if field != "similarity" {
        "{@table.cell_text(pair, field)}"
      } else if pair.similarity is some(percent) {
        <b>"{percent}%"</b>
      } else {
        <span class="badge warning">"Untested"</span>
      }
    }
  </DataTable>
}
