test "rules go from the most particular to the least, whatever order they were chosen in" {
  var plan = Plan()
  plan.tick_folder("/Zoo/")
  plan.untick_folder("/Zoo/A/")
  plan.tick_folder("/Administration/")
  plan.set_file("/Zoo/b.pdf", false)
  plan.set_file("/never reached.tmp", true)
  plan.set_type_excluded("tmp", true)
  plan.set_type_excluded("iso", true)
  plan.set_file("/Zoo/a.iso", true)
  expect in_order(plan) == [
    :exception("/Zoo/a.iso"),
    :excluded_type("iso"),
    :excluded_type("tmp"),
    :file("/Zoo/b.pdf", false),
    :folder("/Zoo/A/", false),
    :folder("/Administration/", true),
    :folder("/Zoo/", true),
    :everything_else,
  ]
}
