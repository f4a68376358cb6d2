// What each kind of argument is, apart from its name and its place.

import ./numbers { NumberRule }

pub type Kind =
  | number(NumberRule)
  | string(Size)       // Its greatest length.
  | string_list(Size)  // The most that its strings and their terminators can add up to.
