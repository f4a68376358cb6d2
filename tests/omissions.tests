// A program leaves fields out by passing an old version of their structure, or null for it.

import callgate/arguments {
  Argument, Versions, buffer, field, register, structure, unsigned, versioned,
}
import ./rig { Name, problem_with }

// The fields from offset 16 on are new.
fn grown(fields: List<Argument<Name>>) -> Argument<Name> {
  versioned(
    :header,
    register(0),
    :input,
    :first_field(8),
    Versions { oldest: 16, current: 32 },
    fields,
  )
}

fn buffer_at(offset: Size) -> Argument<Name> {
  buffer(:data, field(offset), :input, size: :size, max_size: 8)
}

fn versioned_at(offset: Size) -> Argument<Name> {
  versioned(:data, field(offset), :input, :argument(:size), Versions { oldest: 8, current: 8 })
}

test "a new buffer can't take its size from an old field" {
  expect problem_with([grown([unsigned(:size, field(8)), buffer_at(16)])]) is not none
}

test "an old structure can't take its size from a new field" {
  expect problem_with([grown([unsigned(:size, field(16)), versioned_at(8)])]) is not none
}

test "a buffer in a structure that may be null can't take its size from outside" {
  header = structure(Name.header, register(0), :input, 8, [buffer_at(0)]).or_null()
  expect problem_with([unsigned(:size, register(1)), header]) is not none
}
