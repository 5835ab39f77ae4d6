// Gathers slips under the folder or the type that she'd deal with to settle them all at once.
import extra/text_order
import ./paths
import ./slips { Slip }
import ./survey { Survey }

pub type Scope = folder(Text) | file_type(Text)

// `lot` is that of its most urgent slip.
pub data Group { key scope: Scope, slips: List<Slip>, lot: Int }

pub fn scope_of(slip: Slip, found: Survey) -> Scope {
  if slip.verdict.rule is :excluded_type(file_type) { return :file_type(file_type) }
  folders = paths.folders_of(slip.path())
  highest = folders.first_where(it => it != paths.top and found.tally(it).ticked_files == 0)
  :folder(highest else folders.last() else panic("every file is in the top folder"))
}

// Returns the worst first.
pub fn group(slips: [Slip], found: Survey) -> List<Group> {
  groups = slips.group_by(it => scope_of(it, found)).map((scope, members) => Group {
    scope,
    slips: members,
    lot: members.map(it => it.lot()).min() else panic("no group is empty"),
  })

  groups.sorted_by(it => (it.lot, it.scope is :file_type(_), it.scope.sort_key()))
}

// Folders come in the order that the tree has them in.
fn Scope.sort_key(self) -> List<Text> {
  match self {
    :folder(name) | :file_type(name) => name.split('/').list().map(it => text_order.sort_key(it))
  }
}
