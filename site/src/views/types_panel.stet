import icons { Icon }
import extra/data_table
import ../core/file_types { TypeTotal }
import ../core/sizes
import ../desk
import ../words
import ./breakable { Breakable }
import ./unlisted { Unlisted }

pub view TypesPanel() {
  live totals = file_types.totals(desk.plan, desk.found.verdicts)
  live columns = [
    data_table.column("name", "Type", cell_class: "wrap"),
    data_table.column("files", "Files"),
    data_table.column("bytes", "Size"),
    data_table.column("ticked_bytes", "Ticked"),
    data_table.column("exclude", "Exclude", width: 72, has_data: false),
  ]
  live table = data_table.table(@totals, total => total.name, @columns, default_sort: "-bytes")

  <h2>"Types to leave out"</h2>
  <p class="muted">
    "An excluded type is left out, now and later, of every folder that doesn't keep it. In the tree, pick a folder to keep it there, or tick a file to keep just that."
  </p>
  <ExcludeForm/>
  <data_table.Table
    table={@table}
    label="File types"
    class="types"
    cards={false}
    empty="No file's name has an ending."
  >
    view cell(total, field) {
      match field {
        "name" => <TypeName total={total}/>
        "files" => "{total.files.with_commas()}"
        "bytes" => "{sizes.show(total.bytes)}"
        "ticked_bytes" => "{sizes.show(total.ticked_bytes)}"
        else => <input
          type="checkbox"
          role="switch"
          aria-label="Exclude .{total.name}"
          checked={desk.plan.excluded_types.has(total.name)}
          on.change={desk.set_type_excluded(total.name, checked)}
        />
      }
    }
  </data_table.Table>
  if @table.page_count > 1 { <data_table.Footer table={@table}/> }
}

view TypeName(total: TypeTotal) {
  <span class="type" class.excluded={desk.plan.excluded_types.has(total.name)}>
    ".{total.name}"
  </span>
  if total.exposed > 0 {
    <span class="badge danger">"{total.exposed.with_commas()} vital"</span>
  }
  for folder in desk.plan.folders_keeping(total.name) {
    <Keeper folder={folder} file_type={total.name}/>
  }
}

view Keeper(folder: Str, file_type: Str) {
  <div class="keeper">
    <small><Breakable text="kept in {words.place(folder)} "/><Unlisted folder={folder}/></small>
    <button
      class="ghost icon small"
      aria-label="Stop keeping .{file_type} in {words.place(folder)}"
      data-tip="Stop keeping it there"
      on.click={desk.set_kept(folder, file_type, false)}
    >
      <Icon name={icons.x}/>
    </button>
  </div>
}

view ExcludeForm() {
  var typed = ""
  var is_refused = false

  fn submit() {
    name = file_types.read(@typed) else {
      @is_refused = true
      return
    }

    desk.set_type_excluded(name, true)
    @typed = ""
  }

  <form on.submit={submit()}>
    <input
      aria-label="Another type"
      placeholder="Another type, such as .bak"
      value={edit @typed}
      on.input={@is_refused = false}
    />
    <button disabled={@typed.is_blank()}>"Exclude it"</button>
  </form>
  if @is_refused {
    <p class="danger" role="alert">
      "Give one ending, from a name's last dot: .gz for site.tar.gz."
    </p>
  }
}
