// A driver has hundreds of commands, and a call only pays for the one that it chose.

import callgate { Gate, Table }
import callgate/arguments { Argument, Call, Case, choice, field, register, structure, unsigned }
import callgate/memory { AddressSpace }
import callgate/registers { x86_64 }

const command = unsigned(0, register(1, 4))

// Each command's structure and field have their own names.
fn record(number: Int) -> Argument<Int> {
  structure(number, register(2), :input, 1000, [unsigned(-number, field(number, 1))])
}

fn commands(count: Size) -> Argument<Int> {
  choice(0, List.filled_by(count, at => Case { values: [at + 1], arguments: [record(at + 1)] }))
}

fn table_of(arguments: List<Argument<Int>>) -> Table<Int, Int> {
  Table.new([Call { number: 16, op: 0, arguments }])
}

test "500 commands need only one pick more than one of them does" {
  table = table_of([command, commands(500)])
  expect table.scratch_size() == table_of([command, record(1)]).scratch_size() + 8

  var gate = Gate.new(table), space = AddressSpace.new()
  space.map(0x1000, 1)
  space.poke(0x1000, List.filled_by(1000, at => u8(at % 251)))
  for number in [1, 2, 499, 500] {
    var saved = x86_64.registers(16, [0, u64(number), 0x1000])
    outcome = gate.dispatch(edit saved, edit space, (edit request, edit _) => {
      expect request.has(number) and not request.has(501 - number)
      Int(request.uint(-number))
    })

    expect outcome == :done(number % 251)
  }
}

test "an argument after a choice keeps clear of its largest case" {
  cases: List<Case<Int>> = [Case { values: [1], arguments: [record(1)] }, Case { values: [2] }]
  table = table_of([command, choice(0, cases), structure(2, register(3), :input, 4)])
  var gate = Gate.new(table), space = AddressSpace.new()
  space.map(0x1000, 1)
  space.poke(0x1000, "abcdefgh")
  var saved = x86_64.registers(16, [0, 1, 0x1000, 0x1004])
  outcome = gate.dispatch(edit saved, edit space, (edit request, edit _) => {
    expect request.bytes(1)[..4] == "abcd".bytes and request.bytes(2) == "efgh".bytes
    request.size(1)
  })

  expect outcome == :done(1000)
}
