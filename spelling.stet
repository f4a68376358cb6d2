// How a table tells one case's operation from another's. Variants and `data` records are spelled by
// their parts, since the text that an author has them print may be the same for several.

pub module

import type_parts { Array }

// Two different values of a type have different spellings.
pub trait Spelled reads {
  spelling(self) -> Text uses nothing

  else "Make it a `data` record, or give it the line `is Spelled \{ may read }`."
}

every variant of Spelled is Spelled {
  fn spelling(self) -> Text {
    match self {
      for case(values) => {
        var text = "{Self.facts.full_name}.{case.name}("
        for part in case { text.add("{values[part].spelling()},") }
        text + ")"
      }
    }
  }
}

every record of Spelled is Spelled {
  fn spelling(self) -> Text {
    var text = "("
    for part in Self { text.add("{self[part].spelling()},") }
    text + ")"
  }
}

every wrapper of Spelled is Spelled {
  fn spelling(self) -> Text {
    var text = ""
    for part in Self { text.add(self[part].spelling()) }
    text
  }
}

Array<T: Spelled, n> is Spelled {
  fn spelling(self) -> Text { @map(item => item.spelling()).join(",") }
}

// These have no parts, and no two of their values print alike.
trait Scalar: Shown {}

every Scalar is Spelled {
  fn spelling(self) -> Text { "{self}" }
}

Bool is Scalar
Char is Scalar
Int is Scalar
i8 is Scalar
i16 is Scalar
i32 is Scalar
i128 is Scalar
u8 is Scalar
u16 is Scalar
u32 is Scalar
u64 is Scalar
F32 is Scalar
F64 is Scalar
