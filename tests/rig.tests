// What the tests share: a kernel with one call, and a program to make it.

import callgate { Gate, Options, Request, Table }
import callgate/arguments { Argument, Call }
import callgate/memory { Address, AddressSpace, UserMemory }
import callgate/mistakes { Mistake, Problem }
import callgate/outcome { Outcome, Reason, Refusal }
import callgate/registers { x86_64 }

pub type Op = only | other | get_size | set_size

pub type Name =
  | fd
  | offset
  | mode
  | path
  | argv
  | data
  | size
  | count
  | extra
  | header
  | items
  | kind
  | option

// `loaded` has the addresses that the last call of `record` tried to read.
pub data Rig { gate: Gate<Op, Name>, number: u64, space: AddressSpace, loaded: List<Int> = [] }

// The program has the pages at 0x1000 and 0x2000, and no others.
pub fn Rig.of(call: Call<Op, Name>, options: Options = Options {}) -> Rig {
  var space = AddressSpace.new()
  space.map(0x1000, 0x2000)
  Rig { gate: Gate.new(Table.new([call], options)), number: call.number, space }
}

pub fn Rig.new(
  arguments: List<Argument<Name>>,
  options: Options = Options {},
  counts: Name? = none,
) -> Rig {
  Rig.of(Call { number: 1, op: :only, arguments, counts }, options)
}

pub fn Rig.call(
  edit self,
  arguments: [u64],
  handler: fn(edit Request<Op, Name>, edit AddressSpace) -> Int,
) -> Outcome<Name> {
  var saved = x86_64.registers(@number, arguments)
  outcome = @gate.dispatch(edit saved, edit @space, handler)
  expect Int.wrap(saved[0]) == outcome.return_value()
  outcome
}

// One load or store. It isn't done if its page is missing or read-only.
pub data Transfer { address: Address, size: Size, is_done: Bool }

// Memory that lists each load and store that it's asked for, in order.
pub data Recorder { space: AddressSpace, loads: List<Transfer> = [], stores: List<Transfer> = [] }

pub Recorder is UserMemory {
  fn load(edit self, address: Address, edit into: [u8]) -> Bool {
    is_done = @space.load(address, edit into)
    @loads.push(Transfer { address, size: into.size, is_done })
    is_done
  }

  fn store(edit self, address: Address, bytes: [u8]) -> Bool {
    is_done = @space.store(address, bytes)
    @stores.push(Transfer { address, size: bytes.size, is_done })
    is_done
  }
}

// Returns the address of each byte that these asked for.
fn tried(transfers: [Transfer]) -> List<Int> {
  transfers.flat_map(transfer => addresses(transfer.address, transfer.size))
}

// The same, of just those that were done.
pub fn moved(transfers: [Transfer]) -> List<Int> {
  tried(transfers.filter(transfer => transfer.is_done))
}

pub fn addresses(start: Int, count: Size) -> List<Int> { List.filled_by(count, at => start + at) }

// Like `call`, but also returns where it stored bytes.
pub fn Rig.record(
  edit self,
  arguments: [u64],
  handler: fn(edit Request<Op, Name>, edit Recorder) -> Int,
) -> (Outcome<Name>, List<Int>) {
  var saved = x86_64.registers(@number, arguments), recorder = Recorder { space: @space }
  outcome = @gate.dispatch(edit saved, edit recorder, handler)
  expect Int.wrap(saved[0]) == outcome.return_value()
  (@space, @loaded) = (recorder.space, tried(recorder.loads))
  (outcome, moved(recorder.stores))
}

// Makes a call that mustn't reach its handler, and returns which argument was refused and why.
pub fn Rig.refusal(edit self, arguments: [u64]) -> (Name, Reason) {
  outcome = @call(arguments, (edit _, edit _) => panic("bad arguments reached the handler"))
  :refused(refusal) = outcome else panic("the call wasn't refused")
  (refusal.argument, refusal.reason)
}

// Lays numbers out as a program would.
pub fn words(numbers: [u64], width: Size = 8) -> List<u8> {
  numbers.flat_map(number => copy number.le_bytes()[..width])
}

// Returns what's wrong with a call's description.
pub fn problem_with(arguments: List<Argument<Name>>, counts: Name? = none) -> Problem? {
  _ = Rig(arguments, counts: counts) catch mistake { return mistake.problem }
  none
}
