// A socket address, whose family says how long it has to be and which fields it has.

import callgate/arguments { Argument, Case, Versions, choice, field, register, unsigned, versioned }
import callgate/memory { Address, AddressSpace, UserMemory }
import callgate/registers { x86_64 }
import ./rig { Name, Rig, problem_with, words }

const families: List<Case<Name>> = [
  Case { values: [2], arguments: [unsigned(:data, field(4, 4))], least_size: 16 },
  Case { values: [10], arguments: [unsigned(:extra, field(24, 4))], least_size: 24 },
]

const size = unsigned(Name.size, register(2, 4))

fn socket_address(cases: List<Case<Name>>) -> Argument<Name> {
  versions = Versions { oldest: 2, current: 128, largest: 128 }
  versioned(:header, register(1), :input, :argument(:size), versions, [
    unsigned(:kind, field(0, 2)),
    choice(:kind, cases, error_number: 97),
  ])
}

fn connect(family: u64) -> Rig {
  var rig = Rig([size, socket_address(families)])
  rig.space.poke(0x1000, words([family], 2) + List.filled(126, u8(0xff)))
  rig
}

test "a structure has to be as long as its case says" {
  var rig = connect(2)
  expect rig.call([0, 0x1000, 16], (edit _, edit _) => 0) == :done(0)
  expect rig.refusal([0, 0x1000, 15]) == (:header, :too_small)
  expect rig.call([0, 0x1000, 15], (edit _, edit _) => 0).return_value() == -22
}

test "a field that's past the least size is zero if it's left out" {
  (length, scope) = each((u64(24), 0), (28, 0xffff_ffff))
  var rig = connect(10)
  expect rig.call([0, 0x1000, length], (edit request, edit _) => Int(request.uint(:extra)))
    == :done(scope)
}

test "an unknown family gets the choice's error" {
  var rig = connect(7)
  expect rig.call([0, 0x1000, 16], (edit _, edit _) => 0).return_value() == -97
}

// Another thread changes the family as soon as anything has been read.
data Fickle { space: AddressSpace }

Fickle is UserMemory {
  fn load(edit self, address: Address, edit into: [u8]) -> Bool {
    @space.load(address, edit into) and @space.store(0x1000, [10])
  }

  fn store(edit self, address: Address, bytes: [u8]) -> Bool { @space.store(address, bytes) }
}

test "the case is chosen by the copy of the selector that the handler gets" {
  var rig = connect(2)
  var memory = Fickle { space: rig.space }, saved = x86_64.registers(1, [0, 0x1000, 28])
  outcome = rig.gate.dispatch(edit saved, edit memory, (edit request, edit _) => {
    expect request.has(:data) and not request.has(:extra)
    Int(request.uint(:kind))
  })

  expect outcome == :done(2) and memory.space.peek(0x1000, 1) == [10]
}

test "a null structure chooses the case for zero, whatever its least size" {
  expect problem_with([size, socket_address(families).or_null()]) == :no_case_for_zero

  unspecified = Case<Name> { values: [0], arguments: [unsigned(:fd, field(4, 4))], least_size: 8 }
  var rig = Rig([size, socket_address(families + [unspecified]).or_null()])
  expect rig.refusal([0, 0x1000, 7]) == (:header, :too_small)
  expect rig.call([0, 0, 0], (edit request, edit _) => Int(request.has(:fd))) == :done(1)
}
