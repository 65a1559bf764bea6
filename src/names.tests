test "case, outer spaces and the way an accent is typed don't make another name" {
  expect Name.read(" ACME Corp ") == Name.read("acme corp")
  expect Name.read("Zoe\u{308}") == Name.read("zo\u{eb}")
  expect Name.read("zoe") != Name.read("zo\u{eb}")
}

test "a name can't be blank, or add lines to a report" {
  expect Name.read(each("", "  ", "ann\nbo", "ann\u{1b}[2J")) is none
}
