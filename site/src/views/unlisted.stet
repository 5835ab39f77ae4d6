import ../desk

// Says why a folder can't be found in the tree.
pub view Unlisted(folder: Str) {
  if desk.found.tally(folder).files == 0 { <span class="badge">"empty or gone"</span> }
}
