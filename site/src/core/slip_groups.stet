// Gathers slips under the folder or the type that she'd deal with to settle them all at once.
import extra/text_order
import ./paths { is_inside }
import ./slips { Slip, Urgency }
import ./survey { Survey }

pub type Scope = folder(Text) | file_type(Text)

// `urgency` is that of its worst slip.
pub data Group { key scope: Scope, slips: List<Slip>, urgency: Urgency }

pub fn scope_of(slip: Slip, found: Survey) -> Scope {
  claim match result {
    :file_type(file_type) => slip.verdict.rule == :excluded_type(file_type)
    :folder(folder) => slip.verdict.rule is not :excluded_type(_) and is_inside(slip.path(), folder)
  }

  // A folder is the highest below All files that has no ticked file, or failing that the slip's
  // own.
  claim if result is :folder(folder) {
    every other: Text {
      if is_inside(slip.path(), other) {
        if is_bare(other, found) {
          is_bare(folder, found) and folder.size <= other.size
        } else {
          is_bare(folder, found) or other.size <= folder.size
        }
      }
    }
  }

  if slip.verdict.rule is :excluded_type(file_type) { return :file_type(file_type) }
  folders = paths.folders_of(slip.path())
  highest = folders.first_where(it => is_bare(it, found))
  :folder(highest else folders.last() else panic("every file is in All files"))
}

fn is_bare(folder: Str, found: Survey) -> Bool {
  folder != paths.all_files and found.tally(folder).ticked_files == 0
}

// Returns the worst first.
pub fn group(slips: [Slip], found: Survey) -> List<Group> {
  // No slip is left out of its group, or put in another.
  claim every slip in slips {
    any it in result { it.slips.has(slip) }
  }

  claim every it in result {
    every slip in it.slips {
      slips.has(slip)
        and scope_of(slip, found) == it.scope
        and it.urgency.rank() <= slip.urgency().rank()
    }
  }

  claim every at in 1..result.size { result[at - 1].urgency.rank() <= result[at].urgency.rank() }

  groups = slips
    .group_by(it => scope_of(it, found))
    .map((scope, members) => Group { scope, slips: members, urgency: most_urgent(members) })

  prove every slip in slips {
    any it in groups { it.slips.has(slip) }
  }

  prove every it in groups {
    every slip in it.slips { slips.has(slip) and scope_of(slip, found) == it.scope }
  }

  by_name = groups.sorted_by(it => (it.scope is :file_type(_), it.scope.sort_key()))
  by_name.sorted_by(it => it.urgency.rank())
}

fn most_urgent(slips: [Slip]) -> Urgency {
  claim every slip in slips { result.rank() <= slip.urgency().rank() }

  slips.map(it => it.urgency()).min_by(it => it.rank()) else panic("no group is empty")
}

// Folders come in the order that the tree has them in.
fn Scope.sort_key(self) -> List<Text> {
  match self {
    :folder(name) | :file_type(name) => name.split('/').list().map(it => text_order.sort_key(it))
  }
}
