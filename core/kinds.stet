// What each kind of argument is, apart from its name and its place.

import ./numbers { NumberRule }

pub type Kind = number(NumberRule)
