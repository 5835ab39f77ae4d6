// What she has said that she meant to leave out. Marks are no part of the plan, so no tick,
// rule, estimate or warning can depend on them.
import json { Json }
import ./paths { is_file, is_folder_path, is_inside, is_same_place, is_type }
import ./slip_groups { Scope }
import ./slips { Slip }

// `folders` and `file_types` are always set aside. The others are single slips, in two sets since a
// fresh slip can have the path of an older one, and a correction can bring that one back.
pub type Marks {
  pub readonly folders: Set<Text> = Set(),
  pub readonly file_types: Set<Text> = Set(),
  pub readonly older: Set<Text> = Set(),
  pub readonly fresh: Set<Text> = Set(),
}
  claim every folder in @folders { is_folder_path(folder) }
  claim every file_type in @file_types { is_type(file_type) }
  claim every path in @older { is_file(path) }
  claim every path in @fresh { is_file(path) }

// Saved data calls the marks on older slips "kept", which has nothing to do with kept types.
pub Marks is Json { older as "kept" }

pub fn Marks.new() -> Marks { Marks {} }

// Whether this very slip was marked.
pub fn Marks.names(self, slip: Slip) -> Bool {
  if slip.is_fresh { @fresh.has(slip.path()) } else { @older.has(slip.path()) }
}

// Whether a slip is of a type, or beneath a folder, that's always set aside.
pub fn Marks.reaches(self, slip: Slip) -> Bool {
  (slip.verdict.rule is :excluded_type(file_type) and @file_types.has(file_type))
    or @is_in_marked_folder(slip.path())
}

pub fn Marks.is_in_marked_folder(self, path: Str) -> Bool {
  claim result == any folder in @folders { is_inside(path, folder) }

  @folders.any(folder => is_inside(path, folder))
}

pub fn Marks.sets_aside(self, slip: Slip) -> Bool {
  not slip.is_vital() and (@names(slip) or (@reaches(slip) and not slip.notes.may_be_astray))
}

pub data Triage { waiting: List<Slip>, set_aside: List<Slip> }

pub fn Marks.triage(self, slips: [Slip]) -> Triage {
  // Each slip either waits or is set aside.
  claim every slip in slips { result.waiting.has(slip) != result.set_aside.has(slip) }

  // Only a mark of hers stops a slip from waiting, and nothing stops a vital one.
  claim every slip in result.set_aside {
    slips.has(slip) and not slip.verdict.is_exposed and (@names(slip) or @reaches(slip))
  }

  // What may have been dragged by mistake needs a mark of its own.
  claim every slip in result.set_aside {
    if slip.notes.may_be_astray { @names(slip) }
  }

  // Otherwise a mark does what it says.
  claim every slip in result.waiting {
    slips.has(slip)
      and (slip.verdict.is_exposed
        or (not @names(slip) and (slip.notes.may_be_astray or not @reaches(slip))))
  }

  Triage {
    waiting: slips.filter(it => not @sets_aside(it)),
    set_aside: slips.filter(it => @sets_aside(it)),
  }
}

pub fn Marks.set_named(edit self, slips: [Slip], is_marked: Bool) {
  // It changes just these slips, and not a fresh one at an older one's path.
  claim every other: Slip {
    is_chosen = any it in slips { it.path() == other.path() and it.is_fresh == other.is_fresh }
    @names(other) == if is_chosen { is_marked } else { (old self).names(other) }
  }

  claim identical(self, Marks { ..old self, older: @older, fresh: @fresh })

  for slip in slips {
    if slip.is_fresh {
      put(edit @fresh, slip.path(), is_marked)
    } else {
      put(edit @older, slip.path(), is_marked)
    }
  }
}

pub fn Marks.is_always(self, scope: Scope) -> Bool {
  match scope {
    :folder(folder) => @folders.has(folder)
    :file_type(file_type) => @file_types.has(file_type)
  }
}

// Returns all that's always set aside.
pub fn Marks.scopes(self) -> List<Scope> {
  @folders.keys().sorted().map(it => Scope.folder(it))
    + @file_types.keys().sorted().map(it => Scope.file_type(it))
}

pub fn Marks.set_always(edit self, scope: Scope, is_marked: Bool) {
  require match scope {
    :folder(folder) => is_folder_path(folder)
    :file_type(file_type) => is_type(file_type)
  }

  claim every other: Scope {
    @is_always(other) == if other == scope { is_marked } else { (old self).is_always(other) }
  }

  claim identical(@older, old @older) and identical(@fresh, old @fresh)

  match scope {
    :folder(folder) => put(edit @folders, folder, is_marked)
    :file_type(file_type) => put(edit @file_types, file_type, is_marked)
  }
}

fn put(edit marked: Set<Text>, name: Str, is_marked: Bool) {
  if is_marked { marked.add(name) } else { _ = marked.swap_remove(name) }
}

// Returns the marks for when these slips go into the backlog. Those on any other file end.
pub fn Marks.for_backlog(self, slips: [Slip]) -> Marks {
  claim every path: Text {
    result.older.has(path) == any it in slips { it.path() == path and @names(it) }
  }

  claim result.fresh.is_empty()
  claim identical(result, Marks { ..self, older: result.older, fresh: result.fresh })

  older = Set.of(slips.filter(it => @names(it)).map(it => it.verdict.entry.path))
  Marks { ..copy self, older, fresh: Set() }
}

// Whether a path has the marks that `other_path` has among some others.
pub spec fn Marks.treats_alike(self, path: Str, other: Marks, other_path: Str) -> Bool {
  other.older.has(other_path) == @older.has(path)
    and other.fresh.has(other_path) == @fresh.has(path)
    and other.file_types == @file_types
    and other.is_in_marked_folder(other_path) == @is_in_marked_folder(path)
}

// Returns the same marks for a tree with another start, in which the folder `from` is called `to`.
pub fn Marks.carried(self, from: Str, to: Str) -> Marks {
  proved require is_folder_path(from) and is_folder_path(to)
  proved require from.ends_with(to) or to.ends_with(from)
  claim every before: Text {
    every after: Text {
      if paths.is_same_file(before, from, after, to) { @treats_alike(before, result, after) }
    }
  }

  if from.size > to.size {
    @seen_from(paths.inner_start(from, to))
  } else {
    @put_beneath(paths.inner_start(to, from))
  }
}

// Returns the same marks for a larger tree, in which the old start is `folder`.
pub fn Marks.put_beneath(self, folder: Str) -> Marks {
  require is_folder_path(folder)
  claim every path: Text {
    every outer: Text {
      if is_same_place(path, folder, outer) { @treats_alike(path, result, outer) }
    }
  } by {
    if is_same_place(path, folder, outer) { paths.same_nesting(path, folder, outer) }
  }

  claim every outer in result.fresh {
    any path in @fresh { is_same_place(path, folder, outer) }
  }

  Marks {
    ..copy self,
    folders: paths.put_all_beneath(@folders, folder),
    older: paths.put_all_beneath(@older, folder),
    fresh: paths.put_all_beneath(@fresh, folder),
  }
}

// Returns the marks that bear on `folder`, for a tree that has it as its start.
fn Marks.seen_from(self, folder: Str) -> Marks {
  require is_folder_path(folder)
  claim every path: Text {
    every outer: Text {
      if is_same_place(path, folder, outer) { @treats_alike(outer, result, path) }
    }
  } by {
    if is_same_place(path, folder, outer) { paths.same_nesting(path, folder, outer) }
  }

  var inner = Marks {
    ..copy self,
    folders: paths.all_seen_from(@folders, folder),
    older: paths.all_seen_from(@older, folder),
    fresh: paths.all_seen_from(@fresh, folder),
  }

  // The new start also stands for the folders round it.
  if @is_in_marked_folder(folder) { inner.folders.add(paths.all_files) }
  inner
}
