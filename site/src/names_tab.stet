// The names that people gave their piles. The server sends a page at a time.
import calls
import extra/data_table { Query }
import ../../src/name_list { ListedName }

pub view NamesTab(study_id: Text) {
  var query = Query {}

  // The table's own selection doesn't give the rows on a server's other pages.
  var picked: List<Text> = []
  live asked = Server.name_list.page(study_id, @query)
  live found = calls.keep_previous(@asked)
  live columns = [
    data_table.column("heading", "Name", sortable: false, cell_class: "wrap"),
    data_table.column("people", "Written by", sortable: false, width: 130),
    data_table.actions_column("Actions", width: 200),
  ]
  live table = data_table.table(
    @found.value?.rows,
    name => name.heading,
    @columns,
    @query,
    server_total: @found.value?.total else 0,
    is_loading: @asked is none,
    on.query: @query = value,
  )

  fn set_picked(name: Str, is_picked: Bool) {
    @picked.retain(other => other != name)
    if is_picked { @picked.push(name) }
  }

  <p class="muted">
    "These are the pile names in the sorts that count. Tick those that mean the same, to merge them. Strike one that shouldn't be a heading."
  </p>
  <div class="row name-tools">
    <data_table.Search table={@table} label="Search the names"/>
    if not @picked.is_empty() { <MergeForm study_id={study_id} picked={edit @picked}/> }
  </div>
  if @asked.failure is some(failure) {
    <p class="alert danger">{failure.message}</p>
    return
  }
  <data_table.Table table={@table} label="Pile names">
    view cell(name, field) {
      match field {
        "heading" => <NameCell
          name={name}
          is_picked={@picked.has(name.heading)}
          on.pick={set_picked(name.heading, value)}
        />
        "actions" => <NameButtons
          study_id={study_id}
          name={name}
          on.strike={set_picked(name.heading, false)}
        />
        else => "{@table.cell_text(name, field)}"
      }
    }
  </data_table.Table>
  <data_table.Footer table={@table}/>
}

view NameCell(name: ListedName, is_picked: Bool, on.pick: Bool) {
  <label class="name">
    <input
      type="checkbox"
      aria-label="Pick {name.heading}"
      checked={is_picked}
      disabled={name.is_struck}
      on.change={on.pick(checked)}
    />
    <span>
      <b class.struck={name.is_struck}>{name.heading}</b>
      if name.is_struck { " " <span class="badge warning">"Struck"</span> }
      if not name.members.is_empty() {
        " " <small class="muted">"merged with {name.members.join(" · ")}"</small>
      }
    </span>
  </label>
}

view NameButtons(study_id: Text, name: ListedName, on.strike) {
  live verb = if name.is_struck { "Restore" } else { "Strike" }

  <div class="row name-buttons">
    if not name.members.is_empty() and not name.is_struck {
      <button
        class="small"
        aria-label="Separate {name.heading}"
        on.click={await Server.name_list.separate(study_id, name.heading)}
      >
        "Separate"
      </button>
    }
    <button
      class="small"
      aria-label="{@verb} {name.heading}"
      on.click={
        on.strike()
        await Server.name_list.set_struck(study_id, name.heading, not name.is_struck)
      }
    >
      {@verb}
    </button>
  </div>
}

view MergeForm(study_id: Text, edit picked: List<Text>) {
  var chosen = ""
  live heading = if @picked.has(@chosen) { @chosen } else { @picked.first() else "" }

  action merge() {
    skip if running

    await Server.name_list.merge(study_id, @picked, @heading)
    @picked = []
  }

  <div class="row end merge">
    <label>
      "Merge {@picked.size.with_noun("name", "names")} as"
      <select aria-label="Heading" value={@heading} on.change={@chosen = value}>
        for name in @picked { <option value={name}>{name}</option> }
      </select>
    </label>
    <button class="primary" disabled={@picked.size < 2} on.click={merge()}>"Merge"</button>
    <button class="ghost" on.click={@picked = []}>"Cancel"</button>
  </div>
}
