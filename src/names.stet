// The names of people, employers and motions.
import unicode

// A name in its one standard spelling. If "Acme" and "ACME " were two employers, each would get
// its own cap, and a contribution by "Ann" wouldn't keep "ann" active.
pub type Name { key: Text }

pub Name is Equal, Ordered

pub Name is Shown {
  fn text(self) -> Text { @key }
}

pub Name is FromText {
  misfit = "must be a name that isn't blank and has no control characters"

  fn read(text: Str) -> Name? {
    key = unicode.name_key(text)
    if key.is_empty() or key.chars.any(char => char.is_unsafe_to_print()) { return none }
    Name { key }
  }
}
