test "case, outer spaces and the way an accent is typed don't make another name" {
  expect Name.read(" ACME Corp ") == Name.read("acme corp")
  expect Name.read("Zoe\u{308}") == Name.read("zo\u{eb}")
  expect Name.read("zoe") != Name.read("zo\u{eb}")
}

test "a name can't be blank, or add lines to a report" {
  expect Name.read(each("", "  ", "ann\nbo", "ann\u{1b}[2J")) is none
}

// The spaces that are tabs or end a line, and the invisible characters that can reorder text.
fn breaks_layout(char: Char) -> Bool {
  Int(char) is 0x09..=0x0d | 0x85 | 0x2028 | 0x2029 | 0x202a..=0x202e | 0x2066..=0x2069
}

test "no space or invisible character makes another name, or a name by itself" {
  for code in 0..0x11_0000 {
    char = Char.of(u32(code)) else continue
    if not char.is_space() and not unicode.is_default_ignorable(char) { continue }
    expect Name.read("{char}") is none and Name.read("{char} {char}") is none
    spellings = if char.is_space() {
      ["zo\u{eb}{char}co", "{char}zo\u{eb} {char}{char}co{char}"]
    } else {
      ["zoe{char}\u{308} c{char}o", "{char} zo\u{eb} {char} co {char}"]
    }

    for spelling in spellings {
      expected: Text? = if breaks_layout(char) { none } else { "zo\u{eb} co" }
      expect Name.read(spelling)?.key == expected
    }
  }
}

test "a text reads the same with an invisible character anywhere in it" {
  texts = ["", " ", "ann lee", " bo ", "\tbo\r\n", "ann\nbo", "\u{202e}ob"]
  for code in 0..0x11_0000 {
    char = Char.of(u32(code)) else continue
    if not unicode.is_default_ignorable(char) or breaks_layout(char) { continue }
    for text in texts {
      chars = text.char_list().map(other => "{other}")
      for at in 0..=chars.size {
        expect Name.read("{chars[..at].join("")}{char}{chars[at..].join("")}") == Name.read(text)
      }
    }
  }
}

test "a name as it's printed reads as the same name" (text: Text) {
  if Name.read(text) is some(name) { expect Name.read("{name}") == name }
}

test "a difference that can be seen makes another name" {
  expect Name.read("ann lee") != Name.read(each("annlee", "ann-lee", "an nlee", "ann lee."))
}
