// How a table tells one case's operation from another's. Numbers, variants and `data` records are
// spelled by their parts, since the text that an author has them print may be the same for several.

pub module

import type_parts { Array }

// Two different values of a type have different spellings.
pub trait Spelled reads {
  spelling(self) -> Text uses nothing

  else "Make it a `data` record, or give it the line `is Spelled \{ may read }`."
}

every variant of Spelled is Spelled {
  fn spelling(self) -> Text {
    match self {
      for case(values) => {
        var text = "{Self.facts.full_name}.{case.name}("
        for part in case { text.add("{values[part].spelling()},") }
        text + ")"
      }
    }
  }
}

every record of Spelled is Spelled {
  fn spelling(self) -> Text {
    var text = "("
    for part in Self { text.add("{self[part].spelling()},") }
    text + ")"
  }
}

every wrapper of Spelled is Spelled {
  fn spelling(self) -> Text {
    var text = ""
    for part in Self { text.add(self[part].spelling()) }
    text
  }
}

// What's left has no parts to read.
every Shown is Spelled {
  fn spelling(self) -> Text { "{self}" }
}

Array<T: Spelled, n> is Spelled {
  fn spelling(self) -> Text { @map(item => item.spelling()).join(",") }
}
