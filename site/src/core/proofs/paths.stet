part of paths

pub spec fn are_carried(marked: Set<Text>, folder: Str, carried: Set<Text>) -> Bool {
  spec has_all = every path in marked {
    any outer in carried { is_same_place(path, folder, outer) }
  }

  has_all and every outer in carried {
    any path in marked { is_same_place(path, folder, outer) }
  }
}

pub spec fn are_carried_back(marked: Set<Text>, folder: Str, inner: Set<Text>) -> Bool {
  spec has_all = every outer in marked {
    if is_inside(outer, folder) {
      any path in inner { is_same_place(path, folder, outer) }
    }
  }

  has_all and every path in inner {
    path == all_files or any outer in marked { is_same_place(path, folder, outer) }
  }
}

pub proof fn same_type(path: Str, folder: Str, outer: Str) {
  require is_same_place(path, folder, outer)
  claim type_of(outer) == type_of(path)
}

pub proof fn same_nesting(path: Str, folder: Str, outer: Str) {
  require is_same_place(path, folder, outer)
  claim every other: Text {
    every other_outer: Text {
      if is_same_place(other, folder, other_outer) {
        is_inside(outer, other_outer) == is_inside(path, other)
          and (outer == other_outer) == (path == other)
      }
    }
  }
}

pub proof fn same_members(
  marked: Set<Text>,
  carried: Set<Text>,
  path: Str,
  folder: Str,
  outer: Str,
) {
  require is_same_place(path, folder, outer) and are_carried(marked, folder, carried)
  claim carried.has(outer) == marked.has(path)
  claim (any it in carried { is_inside(outer, it) }) == any it in marked { is_inside(path, it) }

  same_nesting(path, folder, outer)
}
