// What each kind of argument is, apart from its name and its place.

import ../arguments { Direction, Versions, Width }
import ./numbers { NumberRule }

pub type Kind =
  | number(NumberRule)
  | string(Size)  // Its greatest length.
  | string_list(Size)  // The most that its strings and their terminators can add up to.
  | buffer(Pieces, Direction, Size)  // The most bytes that it holds.
  | stream(Pieces, Direction)
  | structure(Direction, Sizing, Versions)
  | structure_list(Direction, Size, Size)  // The most items that it holds, and the size of each.
  | choice(Selection)
  | case(Size?)  // The step that opens one of a choice's cases, with its least size.

// How a choice was described. If it has a fallback, that's its last case.
pub data Selection { mask: u64?, error_number: Int, has_fallback: Bool }

// What gives the size of a program's structure. `leading` is its first field, of this width.
pub type Sizing = fixed | argument | leading(Width)

// Returns how many of a structure's first bytes hold its size.
pub fn Sizing.leading_size(self) -> Size {
  if self is :leading(width) { width } else { 0 }
}

// Whether a pointer leads straight to bytes, or to a list of at most this many buffers.
pub type Pieces = one | listed(Size)

pub fn Pieces.max_count(self) -> Size {
  match self {
    :one => 1
    :listed(max_count) => max_count
  }
}

// Says whether there may be something to copy back or report once the handler has returned.
pub fn Kind.has_result(self) -> Bool {
  match self {
    :number(_) | :string(_) | :string_list(_) | :choice(_) | :case(_) => false
    :buffer(_, direction, _) | :structure(direction, _, _) => direction.is_written
    :structure_list(direction, _, _) => direction.is_written
    :stream(_, _) => true
  }
}

// Says whether this has fields that go both ways. The program may change its own copy meanwhile, so
// the bytes that the handler changes are marked, and only those go back.
pub fn Kind.has_marks(self) -> Bool {
  self is :structure(:both, _, _) | :structure_list(:both, _, _)
}

// Says whether this has fields that the program doesn't supply.
pub fn Kind.is_only_output(self) -> Bool {
  self is :structure(:output, _, _) | :structure_list(:output, _, _)
}
