import extra/text_order
import extra/tree_view
import extra/viewers/trees
import ../core/listing { Entry }
import ../core/paths
import ../desk
import ../words
import ./rows { FileRow, FolderRow }
import ./tick { Legend }

// The tree takes keys that come sooner than this for one name, and goes to its row.
const typing_pause_ms = 800.0

pub view FolderTree() {
  var is_by_size = false
  var last_typed_at: F64? = none
  live outline = outline_of(desk.entries, @is_by_size)
  live tree = tree_view.tree(@outline, selected: desk.picked)
  live current = @tree.shown.nodes.get(@tree.shown.current)?.value.id

  task follow_the_keys {
    restart on @current

    pick_current()
  }

  // A folder that has gone can be picked from a panel, which leaves the tree's own row as it was.
  fn pick_current() {
    if @current is some(path) { desk.pick(path) }
  }

  fn press(event: KeyEvent) {
    if event.key == "Enter" { pick_current() }
    if event.key.char_count() != 1 or event.ctrl or event.meta or event.alt { return }
    is_typing = @last_typed_at is some(at) and event.time_stamp - at < typing_pause_ms
    if is_typing or event.key != " " {
      @last_typed_at = event.time_stamp
    } else if not event.shift {
      event.prevent_default()
      tick_by_key()
    }
  }

  // The tree also takes Space for opening or closing a folder, so that's put back as it was.
  fn tick_by_key() {
    path = @current else return
    if paths.is_folder(path) { @tree.toggle(@tree.shown.current) }
    desk.pick(path)
    desk.toggle(path)
  }

  fn tick(row: tree_view.Row) {
    @tree.go_to(row.position)
    Window.focus(@tree.id)
    desk.pick(row.id)
    desk.toggle(row.id)
  }

  <header>
    <Legend/>
    <label class="order">
      <input type="checkbox" role="switch" checked={edit @is_by_size}/>"Largest first"
    </label>
  </header>
  <div class="rows">
    <tree_view.Rows tree={@tree} label="Folders and files" class="tree" on.keydown={press(event)}>
      view row(it) {
        <tree_view.TreeRow
          tree={@tree}
          row={it}
          class="tree-line"
          class.picked={it.id == desk.picked}
          on.click={desk.pick(it.id)}
        >
          if paths.is_folder(it.id) {
            <FolderRow folder={it.id} on.tick={tick(it)}/>
          } else if desk.by_path.get(it.id) is some(entry) {
            <FileRow entry={entry} on.tick={tick(it)}/>
          }
        </tree_view.TreeRow>
      }
    </tree_view.Rows>
  </div>
}

fn outline_of(entries: [Entry], is_by_size: Bool) -> trees.Tree {
  var folders = Map<Text, Int>()
  for entry in entries {
    for folder in paths.folders_of(entry.path) { folders.get_or_insert(folder, 0) += entry.size }
  }

  var items = by_name(folders.map((path, size) => (path, size)))
    + by_name(entries.map(entry => (entry.path, Int(entry.size))))
  if is_by_size { items.sort_by(item => -item.1) }
  trees.from_records(items, item => item_for(item.0), item => paths.parent_of(item.0))
}

fn by_name(take items: List<(Text, Int)>) -> List<(Text, Int)> {
  text_order.sort_by(edit items, item => paths.name_of(item.0))
  items
}

fn item_for(path: Str) -> trees.Item {
  trees.Item { id: path, label: words.name(path), starts_open: path == paths.all_files }
}
