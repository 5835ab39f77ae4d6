// A table of files that are left out, each with the rule that's responsible.
import fields
import extra/data_table
import ../core/paths
import ../core/sizes
import ../core/survey { Verdict }
import ../desk
import ../words
import ./breakable { Breakable }
import ./rules_panel { RuleLink }

data Row { path: Text, why: Text, bytes: Int }
Row is fields.Fields

const rows_per_page = 25

// `note` draws whatever else there is to say of a file, given its path, and `offer` any button to
// go with Tick.
pub view OmittedTable(verdicts: List<Verdict>, label: Str, note: view(Text), offer: view(Text)) {
  live rows = verdicts.map(row_for)
  live table = data_table.table(@rows, row => row.path, columns())

  if @rows.size > rows_per_page { <data_table.Search table={@table}/> }
  <Rows table={@table} label={label} note={note} offer={offer}/>
}

// A search of the files. What it finds is drawn in place of the children.
pub view OmittedSearch(
  verdicts: List<Verdict>,
  label: Str,
  note: view(Text),
  offer: view(Text),
  children: view(),
) {
  live rows = verdicts.map(row_for)
  live table = data_table.table(@rows, row => row.path, columns())
  live is_searching = not @table.shown_query.search.is_blank()

  if @is_searching or not @rows.is_empty() { <data_table.Search table={@table} label={label}/> }
  if @is_searching {
    <Rows table={@table} label="Files that were found" note={note} offer={offer}/>
  } else {
    children()
  }
}

fn row_for(verdict: Verdict) -> Row {
  Row {
    path: verdict.entry.path,
    why: "Rule {desk.script.number_of(verdict.rule) else panic("a rule that decides is written")}",
    bytes: verdict.entry.size,
  }
}

fn columns() -> List<data_table.Column> {
  [
    data_table.column("path", "File", cell_class: "wrap"),
    data_table.column("why", "Left out by", cell_class: "wrap"),
    data_table.column("bytes", "Size"),
    data_table.actions_column("Tick", width: 84),
  ]
}

view Rows(table: data_table.table<Row>, label: Str, note: view(Text), offer: view(Text)) {
  <data_table.Table table={table} label={label} class="omitted-files">
    view cell(row, field) {
      match field {
        "path" => <FileCell path={row.path}>note(row.path)</FileCell>
        "why" => <WhyCell path={row.path}/>
        "bytes" => "{sizes.show(row.bytes)}"
        else => <div class="offers">
          <button
            class="small"
            aria-label="Tick {words.place(row.path)}"
            on.click={desk.set_file(row.path, true)}
          >
            "Tick"
          </button>
          offer(row.path)
        </div>
      }
    }
  </data_table.Table>
  if table.records.size > rows_per_page { <data_table.Footer table={table}/> }
}

view FileCell(path: Str, children: view()) {
  <div class="lines">
    <button
      class="plain file"
      aria-label="Show {words.place(path)}"
      on.click={desk.show_in_tree(path)}
    >
      {words.name(path)}
    </button>
    <small><Breakable text="in {words.place(paths.parent_of(path) else paths.all_files)}"/></small>
    children()
  </div>
}

view WhyCell(path: Str) {
  rule = desk.plan.rule_for(path)

  <div class="lines why-out">
    <RuleLink rule={rule} path={path}/><small>{words.reason(rule, desk.plan)}</small>
  </div>
}
