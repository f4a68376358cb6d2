// What the tests share: a kernel with one call, and a program to make it.

import callgate { Gate, Options, Request, Table }
import callgate/arguments { Argument, Call }
import callgate/memory { Address, AddressSpace, UserMemory }
import callgate/mistakes { Mistake, Problem }
import callgate/outcome { Outcome, Reason, Refusal }
import callgate/registers { x86_64 }

pub type Op = only | other

pub type Name =
  | fd
  | offset
  | mode
  | path
  | argv
  | data
  | size
  | count
  | extra
  | header
  | items
  | kind
  | option

// `loaded` has the addresses that the last call of `record` tried to read.
pub data Rig { gate: Gate<Op, Name>, space: AddressSpace, loaded: List<Int> = [] }

fn table_of(arguments: List<Argument<Name>>, options: Options, counts: Name?) -> Table<Op, Name> {
  Table.new([Call { number: 1, op: Op.only, arguments, counts }], options)
}

// The program has the pages at 0x1000 and 0x2000, and no others.
pub fn Rig.new(
  arguments: List<Argument<Name>>,
  options: Options = Options {},
  counts: Name? = none,
) -> Rig {
  var space = AddressSpace.new()
  space.map(0x1000, 0x2000)
  Rig { gate: Gate.new(table_of(arguments, options, counts)), space }
}

pub fn Rig.call(
  edit self,
  arguments: [u64],
  handler: fn(edit Request<Op, Name>, edit AddressSpace) -> Int,
) -> Outcome<Name> {
  var saved = x86_64.registers(1, arguments)
  outcome = @gate.dispatch(edit saved, edit @space, handler)
  expect Int.wrap(saved[0]) == outcome.return_value()
  outcome
}

// Memory that lists the address of each byte that's loaded or stored, in order.
pub data Recorder { space: AddressSpace, loaded: List<Int> = [], stored: List<Int> = [] }

pub Recorder is UserMemory {
  fn load(edit self, address: Address, edit into: [u8]) -> Bool {
    @loaded.append(addresses(address, into.size))
    @space.load(address, edit into)
  }

  fn store(edit self, address: Address, bytes: [u8]) -> Bool {
    if not @space.store(address, bytes) { return false }
    @stored.append(addresses(address, bytes.size))
    true
  }
}

pub fn addresses(start: Int, count: Size) -> List<Int> { List.filled_by(count, at => start + at) }

// Like `call`, but also returns where it stored bytes.
pub fn Rig.record(
  edit self,
  arguments: [u64],
  handler: fn(edit Request<Op, Name>, edit Recorder) -> Int,
) -> (Outcome<Name>, List<Int>) {
  var saved = x86_64.registers(1, arguments), recorder = Recorder { space: @space }
  outcome = @gate.dispatch(edit saved, edit recorder, handler)
  expect Int.wrap(saved[0]) == outcome.return_value()
  (@space, @loaded) = (recorder.space, recorder.loaded)
  (outcome, recorder.stored)
}

// Makes a call that mustn't reach its handler, and returns which argument was refused and why.
pub fn Rig.refusal(edit self, arguments: [u64]) -> (Name, Reason) {
  outcome = @call(arguments, (edit _, edit _) => panic("bad arguments reached the handler"))
  :refused(refusal) = outcome else panic("the call wasn't refused")
  (refusal.argument, refusal.reason)
}

// Lays numbers out as a program would.
pub fn words(numbers: [u64], width: Size = 8) -> List<u8> {
  numbers.flat_map(number => copy number.le_bytes()[..width])
}

// Returns what's wrong with a call's description.
pub fn problem_with(arguments: List<Argument<Name>>, counts: Name? = none) -> Problem? {
  _ = table_of(arguments, Options {}, counts) catch mistake { return mistake.problem }
  none
}
