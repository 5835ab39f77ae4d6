test "a folder doesn't hold a neighbor whose name begins the same way" {
  expect is_inside("/Finance/a.pdf", "/Finance/")
  expect not is_inside("/Finance old/a.pdf", "/Finance/")
  expect not is_inside("/Finance old/a.pdf", "/Finance")
}

test "a path is taken apart" {
  expect folders_of("/Café/2026/a.pdf") == ["/", "/Café/", "/Café/2026/"]
  expect parent_of("/Café/2026/") == "/Café/"
  expect parent_of("/a.pdf") == "/"
  expect parent_of("/") is none
  expect name_of("/Café/2026/") == "2026"
  expect name_of("/Café/a.pdf") == "a.pdf"
}

test "a type is the last ending of a file's own name" {
  expect type_of("/Photos/IMG_1.JPG") == "jpg"
  expect type_of("/site.tar.gz") == "gz"
  expect type_of("/Photos/.DS_Store") == "ds_store"
  expect type_of("/old.tmp/README") is none
  expect type_of("/etc.") is none
}
