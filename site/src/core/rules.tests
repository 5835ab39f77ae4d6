test "rules go from the most particular to the least, whatever order they were chosen in" {
  var plan = Plan { excluded_types: Set.of(["tmp", "iso"]), exceptions: Set.of(["/Zoo/a.iso"]) }
  plan.folders["/Zoo/"] = true
  plan.folders["/Zoo/A/"] = false
  plan.folders["/Administration/"] = true
  plan.files["/Zoo/b.pdf"] = false
  plan.files["/never reached.tmp"] = true
  expect in_order(plan) == [
    :exception("/Zoo/a.iso"),
    :excluded_type("iso"),
    :excluded_type("tmp"),
    :file("/Zoo/b.pdf", false),
    :folder("/Zoo/A/", false),
    :folder("/Administration/", true),
    :folder("/Zoo/", true),
    :everything_else,
  ]
}
