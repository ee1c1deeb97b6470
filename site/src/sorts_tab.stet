// Each sort that was handed in. The server sends a page at a time, since there can be thousands.
import calls
import extra/data_table { Query }
import ../../src/sort_list { ListedSort }

pub view SortsTab(study_id: Text, titles: List<Text>, left_out: Int) {
  var query = Query {}
  live asked = Server.sort_list.page(study_id, @query)
  live found = calls.keep_previous(@asked)
  live columns = [
    data_table.column("number", "Number", width: 150),
    data_table.column("pile_count", "Piles", width: 110),
    data_table.column(
      "piles",
      "Names and cards",
      sortable: false,
      cell_class: "wrap",
      has_data: false,
    ),
    data_table.actions_column("Actions", width: 120),
  ]
  live table = data_table.table(
    @found.value?.rows,
    sort => "{sort.number}",
    @columns,
    @query,
    default_sort: "number",
    server_total: @found.value?.total else 0,
    is_loading: @asked is none,
    on.query: @query = value,
  )

  <p class="muted">
    "A sort that's left out adds nothing to the results, and its participant isn't told. No sort is labeled with who made it, or when."
  </p>
  <div class="row">
    <form class="threshold" on.submit={await Server.sort_list.leave_out_below(study_id, form)}>
      <label>
        "Sorts with fewer piles than"
        <input name="fewest_piles" type="number" min="1" value="2" required/>
      </label>
      <button>"Leave them out"</button>
    </form>
    <button
      class="end"
      disabled={left_out == 0}
      on.click={await Server.sort_list.put_back_all(study_id)}
    >
      "Put all back"
    </button>
  </div>
  if @asked.failure is some(failure) {
    <p class="alert danger">{failure.message}</p>
    return
  }
  <data_table.Table table={@table} label="Sorts">
    view cell(sort, field) {
      match field {
        "number" => {
          if sort.is_left_out { <span class="badge warning">"Left out"</span> " " }
          "{sort.number}"
        }
        "actions" => <CountButton study_id={study_id} sort={sort}/>
        "piles" => <Piles sort={sort} titles={titles}/>
        else => "{@table.cell_text(sort, field)}"
      }
    }
  </data_table.Table>
  <data_table.Footer table={@table}/>
}

view CountButton(study_id: Text, sort: ListedSort) {
  live verb = if sort.is_left_out { "Put back" } else { "Leave out" }

  <button
    class="small"
    aria-label="{@verb} sort {sort.number}"
    on.click={
      if sort.is_left_out {
        await Server.sort_list.put_back(study_id, sort.number)
      } else {
        await Server.sort_list.leave_out(study_id, sort.number)
      }
    }
  >
    {@verb}
  </button>
}

view Piles(sort: ListedSort, titles: List<Text>) {
  <dl class="listed-piles" class.left-out={sort.is_left_out}>
    for at, pile in sort.piles key at {
      <div>
        <dt>{pile.name}</dt>
        <dd class="muted">{pile.cards.map(card => titles[card]).join(" · ")}</dd>
      </div>
    }
  </dl>
  if not sort.set_aside.is_empty() {
    <p class="listed-aside muted">
      <i>"Set aside: "</i>{sort.set_aside.map(card => titles[card]).join(" · ")}
    </p>
  }
}
