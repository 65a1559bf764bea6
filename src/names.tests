test "case, outer spaces and the way an accent is typed don't make another name" {
  expect Name.read(" ACME Corp ") == Name.read("acme corp")
  expect Name.read("Zoe\u{308}") == Name.read("zo\u{eb}")
  expect Name.read("zoe") != Name.read("zo\u{eb}")
}

test "a name can't be blank, or add lines to a report" {
  expect Name.read(each("", "  ", "ann\nbo", "ann\u{1b}[2J")) is none
}

test "no space or invisible character makes another name, or a name by itself" {
  for code in 0..0x11_0000 {
    char = Char.of(u32(code)) else continue
    if not char.is_space() and not unicode.is_default_ignorable(char) { continue }
    expect Name.read("{char}") is none and Name.read("{char} {char}") is none
    spellings = if char.is_space() {
      ["zo\u{eb}{char}co", "{char}zo\u{eb} {char}{char}co{char}"]
    } else {
      ["zoe{char}\u{308} c{char}o", "{char} zo\u{eb} {char} co {char}"]
    }

    for spelling in spellings {
      expected: Text? = if char.is_unsafe_to_print() { none } else { "zo\u{eb} co" }
      expect Name.read(spelling)?.key == expected
    }
  }
}

test "a name as it's printed reads as the same name" (text: Text) {
  if Name.read(text) is some(name) { expect Name.read("{name}") == name }
}

test "a difference that can be seen makes another name" {
  expect Name.read("ann lee") != Name.read(each("annlee", "ann-lee", "an nlee", "ann lee."))
}
