// The names that people gave their piles. The server sends a page at a time.
import calls
import extra/data_table { Query }
import ../../src/name_list { ListedName }

pub view NamesTab(study_id: Text) {
  var query = Query {}
  live asked = Server.name_list.page(study_id, @query)
  live found = calls.keep_previous(@asked)
  live columns = [
    data_table.column("heading", "Name", sortable: false, cell_class: "wrap"),
    data_table.column("people", "Written by", sortable: false, width: 130),
  ]
  live table = data_table.table(
    @found.value?.rows,
    name => name.heading,
    @columns,
    @query,
    server_total: @found.value?.total else 0,
    is_loading: @asked is none,
    on.query: @query = value,
  )

  <p class="muted">"These are the pile names in the sorts that count."</p>
  <data_table.Search table={@table} label="Search the names"/>
  if @asked.failure is some(failure) {
    <p class="alert danger">{failure.message}</p>
    return
  }
  <data_table.Table table={@table} label="Pile names"/>
  <data_table.Footer table={@table}/>
}
