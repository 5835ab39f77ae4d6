import extra/data_table
import ../core/file_types { TypeTotal }
import ../core/sizes
import ../desk
import ../words

pub view TypesPanel() {
  live totals = file_types.totals(desk.plan, desk.found.verdicts)
  live columns = [
    data_table.column("name", "Type"),
    data_table.column("files", "Files"),
    data_table.column("bytes", "Size"),
    data_table.column("ticked_bytes", "Ticked"),
    data_table.column("exclude", "Exclude", width: 72, has_data: false),
  ]
  live table = data_table.table(@totals, total => total.name, @columns, default_sort: "-bytes")

  <h2>"Types to leave out"</h2>
  <p class="muted">
    "An excluded type is left out of every folder, now and later. To keep one such file, tick it in the tree."
  </p>
  <ExcludeForm/>
  <data_table.Table
    table={@table}
    label="File types"
    class="types"
    cards={false}
    empty="No file's name has an ending."
  >
    view cell(total, field) {
      match field {
        "name" => <TypeName total={total}/>
        "files" => "{total.files.with_commas()}"
        "bytes" => "{sizes.show(total.bytes)}"
        "ticked_bytes" => "{sizes.show(total.ticked_bytes)}"
        else => <input
          type="checkbox"
          role="switch"
          aria-label="Exclude .{total.name}"
          checked={desk.plan.excluded_types.has(total.name)}
          on.change={desk.set_type_excluded(total.name, checked)}
        />
      }
    }
  </data_table.Table>
  if @table.page_count > 1 { <data_table.Footer table={@table}/> }
}

view TypeName(total: TypeTotal) {
  <span class="type" class.excluded={desk.plan.excluded_types.has(total.name)}>
    ".{total.name}"
  </span>
  if total.exposed > 0 {
    <span class="badge danger">"{total.exposed.with_commas()} vital"</span>
  }
}

view ExcludeForm() {
  var typed = ""
  var is_refused = false

  fn submit() {
    name = file_types.read(@typed) else {
      @is_refused = true
      return
    }

    desk.set_type_excluded(name, true)
    @typed = ""
  }

  <form on.submit={submit()}>
    <input
      aria-label="Another type"
      placeholder="Another type, such as .bak"
      value={edit @typed}
      on.input={@is_refused = false}
    />
    <button disabled={@typed.is_blank()}>"Exclude it"</button>
  </form>
  if @is_refused {
    <p class="danger" role="alert">
      "Give one ending, from a name's last dot: .gz for site.tar.gz."
    </p>
  }
}
