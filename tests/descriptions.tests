// Descriptions that several files of tests use.

import callgate/arguments {
  Argument, Case, Direction, Versions, buffer, register, unsigned, versioned,
}
import ./rig { Name }

// A call that takes a pointer and a size.
pub fn one_buffer(
  direction: Direction,
  max_size: Size = 8,
  may_be_null: Bool = false,
) -> List<Argument<Name>> {
  data: Argument<Name> = buffer(:data, register(0), direction, :size, max_size)
  [unsigned(:size, register(1)), if may_be_null { data.or_null() } else { data }]
}

// An input structure whose size is in its first field.
pub fn self_sized(versions: Versions, fields: List<Argument<Name>>) -> Argument<Name> {
  versioned(:header, register(0), :input, :first_field(8), versions, fields)
}

// A call that takes an input structure, its size, and a `kind` for its fields to choose by.
pub fn sized_call(
  oldest: Size,
  current: Size,
  fields: List<Argument<Name>>,
) -> List<Argument<Name>> {
  [
    unsigned(:size, register(1)),
    unsigned(:kind, register(2)),
    versioned(:header, register(0), :input, :argument(:size), Versions { oldest, current }, fields),
  ]
}

// A case that needs its structure to be this long.
pub fn at_least(
  least_size: Size,
  arguments: List<Argument<Name>> = [],
  value: i128 = 0,
) -> Case<Name> {
  Case { values: [value], arguments, least_size }
}
