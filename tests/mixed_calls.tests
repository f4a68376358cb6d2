// However a call is put together from others, each case keeps its operation or the table is
// refused. These calls may be alike in every way but their operations.

import callgate { Gate, Table, call_with_ops }
import random { Rng }
import callgate/arguments { Argument, Call, Case, Fallback, choice, register, unsigned }
import callgate/memory { AddressSpace }
import callgate/mistakes { Mistake }
import callgate/registers { x86_64 }
import callgate/spelling { Spelled }

type Op = ioctl | get | erase | seek(Position) | resize(u8, u8?)
data Position { from_end: Bool, offset: Int }

// Operations can't be told apart by how they print.
Op is Shown {
  fn text(self) -> Text { "ioctl" }
}

const ops: List<Op> = [
  :get,
  :erase,
  :seek(Position { from_end: false, offset: 1 }),
  :seek(Position { from_end: true, offset: 1 }),
  :seek(Position { from_end: true, offset: 2 }),
  :resize(1, 11),
  :resize(11, 1),
  :resize(11, none),
]

// A call that chooses by a register, whose position is also its name. Value n gives the nth of its
// operations, and any other gives none.
data Source { selector: Int, ops: List<Op>, call: Call<Op, Int> }

fn Source.new(edit rng: Rng, selector: Int) -> Source {
  own = List.filled_by(1 + rng.below(2), _ => ops[rng.below(ops.size)])
  cases = List.filled_by(own.size, at => Case<Int, Op> { values: [at], op: own[at] })
  call: Call<Op, Int> = call_with_ops(u64(rng.below(2)), Op.ioctl, [
    unsigned(selector, register(selector)),
    choice(selector, cases, Fallback {}),
  ])

  Source { selector, ops: own, call }
}

fn inside_a_case(take arguments: List<Argument<Int>>) -> List<Argument<Int>> {
  [unsigned(5, register(5)), choice(5, [], Fallback { arguments })]
}

// Returns whether the table was accepted.
fn try_mixture(seed: u64) -> Bool {
  var rng = random.new(seed)
  sources = List.filled_by(3, at => Source(edit rng, at % 2))
  (base, lender) = (sources[rng.below(3)].call, sources[rng.below(3)].call)
  var parts: List<Source> = [sources[2 * rng.below(2)], sources[1]]
  rng.shuffle(edit parts)
  parts.truncate(1 + rng.below(2))
  var call = Call { ..base, number: 9, arguments: parts.flat_map(part => copy part.call.arguments) }
  if rng.chance(0.3) { call.arguments = inside_a_case(call.arguments) }
  if rng.chance(0.3) { call.case_ops = lender.case_ops + base.case_ops }

  table = Table.new([call]) catch mistake {
    expect mistake.problem == :op_of_other_call
    return false
  }

  var gate = Gate.new(table), space = AddressSpace.new()
  for choices in 0..9 {
    values = [choices % 3, choices / 3]
    written = parts.filter_map(part => part.ops.get(values[part.selector])).last() else Op.ioctl
    var saved = x86_64.registers(9, values.map(value => u64(value)))
    outcome =
      gate.dispatch(edit saved, edit space, (edit request, edit _) => Int(request.op() == written))
    expect outcome == :done(1)
  }

  true
}

test "a handler only gets the operation that its case was written with" (seed: u64) {
  expect try_mixture(seed) succeeds
}

test "cases keep their operations in a fixed sample of mixed calls, many of them accepted" {
  expect List.filled_by(3000, seed => try_mixture(u64(seed))).count(is_good => is_good) > 400
}

// An author's own record can be an operation too, if it lends its private fields.
type Command { code: [u8; 2], unit: Unit }
Command is Spelled { may read }
type Unit = Int where it >= 0

fn commanding(command: Command) -> Call<Command, Int> {
  call_with_ops(1, command, [unsigned(0, register(0)), choice(0, [], Fallback { op: command })])
}

test "calls that differ only in a private field of an operation can't swap their arguments" {
  call = commanding(Command { code: [1, 11], unit: 0 })
  other = commanding(each(Command { code: [11, 1], unit: 0 }, Command { code: [1, 11], unit: 1 }))
  expect Table.new([call]) succeeds
  expect Table.new([Call { ..call, arguments: other.arguments }]) fails Mistake {
    problem: :op_of_other_call,
    ..,
  }
}
