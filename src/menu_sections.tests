test "entries belong to the heading above them" {
  expect split("\u{feff}a = B\r\n\n  # note\n[ Dish  BGR ]\n\tComes  With=x = y\n") == [
    Section {
      line_number: 1,
      kind: "",
      name: "",
      entries: [Entry { line_number: 1, key: "a", value: "B" }],
    },
    Section {
      line_number: 4,
      kind: "dish",
      name: "bgr",
      entries: [Entry { line_number: 5, key: "comes with", value: "x = y" }],
    },
  ]
}

test "a malformed line is refused with its number" {
  line = each("[dish", "[]", "onion", "= onion", "on =", "on = \u{1b}[2J", "A = c")
  expect split("a = b\n{line}") fails MenuError { line_number: 2, .. }
}

expect split("[dish a]\n[DISH a]") fails MenuError {
  line_number: 2,
  message: "[DISH a] is there twice",
}
