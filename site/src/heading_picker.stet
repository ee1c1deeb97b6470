// All the other names that a section may take. The server sends a page at a time.
import calls
import extra/data_table { Query }
import widgets/dialog
import ../../src/menus

pub view HeadingPicker(study_id: Text, heading: Text, on.choose: Text, on.close) {
  var query = Query { page_size: 10 }
  live asked = Server.menus.choices(study_id, heading, @query)
  live found = calls.keep_previous(@asked)
  live columns = [
    data_table.column("heading", "Name", sortable: false, cell_class: "wrap"),
    data_table.column("people", "Written by", sortable: false, width: 110),
  ]
  live table = data_table.table(
    @found.value?.rows,
    choice => choice.heading,
    @columns,
    @query,
    server_total: @found.value?.total else 0,
    is_loading: @asked is none,
    on.query: @query = value,
  )

  fn choose(name: Text) {
    on.choose(name)
    on.close()
  }

  <dialog.Dialog class="picker" aria-label="Choose a heading" on.close={on.close()}>
    <div class="stack">
      <div class="row">
        <h2>"Other headings for {heading}"</h2>
        <button class="ghost" on.click={on.close()}>"Cancel"</button>
      </div>
      <data_table.Search table={@table} label="Search the headings"/>
      if @asked.failure is some(failure) {
        <p class="alert danger">{failure.message}</p>
      } else {
        <data_table.Table table={@table} label="Headings, best first" cards={false}>
          view cell(choice, field) {
            if field == "heading" {
              <button class="link choice" on.click={choose(choice.heading)}>
                {choice.heading}
              </button>
            } else {
              "{@table.cell_text(choice, field)}"
            }
          }
        </data_table.Table>
        <data_table.Footer table={@table}/>
      }
    </div>
  </dialog.Dialog>
}
