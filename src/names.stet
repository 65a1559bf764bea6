// The names of people, employers and motions.
import unicode

// A name in its one standard spelling. If "Acme" and "ACME " were two employers, each would get
// its own cap, and a contribution by "Ann" wouldn't keep "ann" active.
pub type Name { key: Text }

pub Name is Equal, Ordered

pub Name is Shown {
  fn text(self) -> Text { @key }
}

pub Name is FromText {
  misfit = "must be a name that isn't blank and has no control characters"

  fn read(text: Str) -> Name? {
    visible = without_invisible(text)
    if unicode.trim(visible).chars.any(char => char.is_unsafe_to_print()) { return none }
    key = unicode.name_key(unicode.words(visible).join(" "))
    if key.is_empty() { none } else { Name { key } }
  }
}

// Drops the characters that can't be seen, since nobody could find such a difference by reading the
// log or the report. Those that can reorder what's shown stay, to be refused.
fn without_invisible(text: Str) -> Text {
  var visible = ""
  for char in text.chars {
    can_reorder = char is '\u{202a}'..='\u{202e}' | '\u{2066}'..='\u{2069}'
    if can_reorder or not unicode.is_default_ignorable(char) { visible.push_char(char) }
  }

  visible
}
