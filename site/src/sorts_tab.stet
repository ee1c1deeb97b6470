// Each sort that was handed in. The server sends a page at a time, since there can be thousands.
import calls
import extra/data_table { Query }
import ../../src/sort_list { ListedSort }

pub view SortsTab(study_id: Text, titles: List<Text>) {
  var query = Query {}
  live asked = Server.sort_list.page(study_id, @query)
  live found = calls.keep_previous(@asked)
  live columns = [
    data_table.column("number", "Sort", width: 110),
    data_table.column("pile_count", "Piles", width: 110),
    data_table.column(
      "piles",
      "Names and cards",
      sortable: false,
      cell_class: "wrap",
      has_data: false,
    ),
  ]
  live table = data_table.table(
    @found.value?.rows,
    sort => "{sort.number}",
    @columns,
    @query,
    default_sort: "number",
    server_total: @found.value?.total else 0,
    is_loading: @asked is none,
    on.query: @query = value,
  )

  <p class="muted">"A sort's number says nothing about who made it, or when."</p>
  if @asked.failure is some(failure) {
    <p class="alert danger">{failure.message}</p>
    return
  }
  <data_table.Table table={@table} label="Sorts">
    view cell(sort, field) {
      match field {
        "piles" => <Piles sort={sort} titles={titles}/>
        else => "{@table.cell_text(sort, field)}"
      }
    }
  </data_table.Table>
  <data_table.Footer table={@table}/>
}

view Piles(sort: ListedSort, titles: List<Text>) {
  <dl class="listed-piles">
    for at, pile in sort.piles key at {
      <div>
        <dt>{pile.name}</dt>
        <dd class="muted">{pile.cards.map(card => titles[card]).join(" · ")}</dd>
      </div>
    }
  </dl>
}
