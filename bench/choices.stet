// Times calls that choose among a few cases, and then among hundreds.

import callgate { Gate, Options, Table, call_with_ops }
import callgate/arguments {
  Argument, Call, Case, Place, choice, field, register, structure, structure_list, unsigned,
}
import callgate/memory { AddressSpace }
import callgate/registers { x86_64 }

type Op = one | many
type Name = command | count | items | record(Int) | value(Int)

const ioctl: u64 = 16
const batch: u64 = 17
const batch_size = 1024

// Where the program keeps things.
const record: u64 = 0x1000
const items = 0x2000

// Each command has a structure that goes both ways and a field, under their own names.
fn commands(count: Size, place: Place, size: Size, op: Op?) -> Argument<Name, Op> {
  choice(:command, List.filled_by(count, at => Case<Name, Op> {
    values: [at],
    arguments: [structure(:record(at), place, :both, size, [unsigned(:value(at), field(0))])],
    op,
  }))
}

fn gate_with(cases: Size) -> Gate<Op, Name> {
  calls: List<Call<Op, Name>> = [
    call_with_ops(ioctl, :one, [
      unsigned(:command, register(0)),
      commands(cases, register(1), size: 1000, op: :one),
    ]),
    call_with_ops(
      batch,
      :many,
      [
        unsigned(:count, register(0)),
        structure_list(:items, register(1), :input, :count, batch_size, 16, [
          unsigned(:command, field(0)),
          commands(cases, field(8), size: 8, op: none),
        ]),
      ],
      counts: :items,
    ),
  ]

  Gate.new(Table.new(calls, Options { max_scratch: 64 << 20 }))
}

// Returns how many nanoseconds it takes to give these commands, by one call.
fn time(edit gate: Gate<Op, Name>, given: [Int], repeats: Int) -> Int {
  var space = AddressSpace.new()
  space.map(0x1000, 0x1000 + 16 * batch_size)
  space.poke(items, given.flat_map(command => concat([u64(command).le_bytes(), record.le_bytes()])))
  (number, arguments) = match given {
    [command] => (ioctl, [u64(command), record])
    else => (batch, [u64(given.size), items])
  }

  var saved = x86_64.registers(number, arguments)
  start = Clock.monotonic()
  for _ in 0..repeats {
    saved[x86_64.number] = number
    outcome = gate.dispatch(edit saved, edit space, (edit request, edit _) => {
      var total: u64 = 0
      count = if request.op() == :one { 1 } else { request.count(:items) }
      for item in 0..count { total += request.uint(:value(given[item]), item) }
      Int(total)
    })

    if outcome != :done(0) { panic("a call ended with {outcome}") }
  }

  (Clock.monotonic() - start).micros() * 1000 / repeats
}

fn report(title: Str, nanoseconds: Int) {
  Console.print("  {title.pad_end(40)}{nanoseconds.with_commas().pad_start(12)} ns")
}

fn main() {
  for cases in [2, 500] {
    var gate = gate_with(cases)
    Console.print("With {cases} commands:")
    report("ioctl, the first", time(edit gate, [0], 200_000))
    report("ioctl, the last", time(edit gate, [cases - 1], 200_000))

    two = List.filled_by(batch_size, item => item % 2 * (cases - 1))
    report("1024 items, the first and the last", time(edit gate, two, 100))
    report(
      "1024 items, all of them",
      time(edit gate, List.filled_by(batch_size, item => item % cases), 10),
    )
  }
}
