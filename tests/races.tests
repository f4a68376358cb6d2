// One thread of a program keeps rewriting a call's arguments, while others make the call.

import callgate { Gate, Table }
import cores
import callgate/arguments {
  Argument, Call, Case, Versions, buffer_list, choice, field, register, signed, string, structure,
  structure_list, unsigned, versioned,
}
import callgate/memory { Address, AddressSpace, UserMemory }
import callgate/registers { x86_64 }
import ./rig { Name, Op, words }

port Pages {
  get(address: Address, size: Size) -> List<u8>?
  put(address: Address, bytes: [u8]) -> Bool
}

locked type SharedPages { space: AddressSpace }

SharedPages is Pages {
  fn get(self, address: Address, size: Size) -> List<u8>? {
    @space.peek(address, size) catch _ { return none }
  }

  fn put(edit self, address: Address, bytes: [u8]) -> Bool { @space.store(address, bytes) }
}

// Another thread can run between any two loads.
data ThreadView {}

ThreadView is UserMemory {
  fn load(edit self, address: Address, edit into: [u8]) -> Bool {
    into.copy_from(Pages.get(address, into.size) else return false)
    true
  }

  fn store(edit self, address: Address, bytes: [u8]) -> Bool { Pages.put(address, bytes) }
}

const kernel_page = 1 << 47

// A word of the program's memory, with a value that the table accepts and one that it doesn't.
data Target { address: Address, good: u64, bad: u64 }

const targets = [
  Target { address: 0x1000, good: 48, bad: 1 << 20 },  // The structure's size.
  Target { address: 0x1008, good: 3, bad: 99 },  // fd.
  Target { address: 0x1018, good: 1, bad: 1000 },  // The number of buffers.
  Target { address: 0x1028, good: 0, bad: 1 },  // Bytes that the kernel doesn't know.
  Target { address: 0x1100, good: 0x6261, bad: 0x7878_7878_7878_7878 },  // The string.
  Target { address: 0x1200, good: 0x1300, bad: kernel_page },  // The buffer's address.
]

fn good_program() -> AddressSpace {
  var space = AddressSpace.new()
  space.map(0x1000, 1)
  space.map(kernel_page, 1)
  space.poke(0x1000, words([0, 0, 0x1100, 0, 0x1200]))
  space.poke(0x1208, words([8]))
  for target in targets { space.poke(target.address, words([target.good])) }
  space
}

fn message_table() -> Table<Op, Name> {
  versions = Versions { oldest: 40, current: 40 }
  call = Call<Op, Name> {
    number: 1,
    op: :only,
    arguments: [
      versioned(:header, register(0), :input, :first_field(8), versions, [
        signed(:fd, field(8), 0, 9),
        string(:path, field(16), 4),
        unsigned(:count, field(24)),
        buffer_list(:data, field(32), :output, count: :count, max_count: 1, max_size: 8),
      ]),
    ],
  }

  Table.new([call])
}

fn make_calls(table: Table<Op, Name>) {
  var gate = Gate.new(table), view = ThreadView {}
  for _ in 0..3 {
    var saved = x86_64.registers(1, [0x1000])
    outcome = gate.dispatch(edit saved, edit view, (edit request, edit _) => {
      expect request.bytes(:header) == words([48, 3, 0x1100, 1, 0x1200])
      expect request.size(:header) == 48 and request.bytes(:path) == "ab".bytes
      request.put(:data, "received")
    })

    expect outcome is :done(8) | :refused(_)
  }
}

fn meddle(target: Target) {
  for _ in 0..4 {
    expect Pages.put(target.address, words([target.bad]))
    expect Pages.put(target.address, words([target.good]))
  }
}

test "a handler only sees good arguments, however another thread changes them" {
  (table, target) = (message_table(), each(targets))
  with Pages = SharedPages { space: good_program() } {
    simulate(only: [], () => {
      _ = cores.map([0, 1, 2], thread => if thread == 0 {
        meddle(target)
      } else {
        make_calls(table)
      })
    })

    expect Pages.get(kernel_page, 8) == words([0])
  }
}

fn poll_table() -> Table<Op, Name> {
  list = structure_list(Name.items, register(0), :both, :count, max_count: 3, item_size: 8, [
    unsigned(Name.mode, field(4, 4)),
  ])

  Table.new([Call { number: 1, op: Op.only, arguments: [unsigned(:count, register(1)), list] }])
}

// The thread writes the first half of its own item, and its call writes the second.
fn poll_own_item(table: Table<Op, Name>, item: Size) {
  var gate = Gate.new(table), view = ThreadView {}, saved = x86_64.registers(1, [0x1000, 3])
  expect Pages.put(0x1000 + 8 * item, words([1], 4))
  outcome = gate.dispatch(edit saved, edit view, (edit request, edit _) => {
    request.set(:mode, 2, item)
    0
  })

  expect outcome == :done(0)
}

test "threads that share a list don't undo each other's writes" {
  var space = AddressSpace.new()
  space.map(0x1000, 1)
  table = poll_table()
  with Pages = SharedPages { space } {
    simulate(only: [], () => { _ = cores.map([0, 1, 2], item => poll_own_item(table, item)) })
    expect Pages.get(0x1000, 24) == words([1, 2, 1, 2, 1, 2], 4)
  }
}

// The same word is a number for one kind, and a string for the other.
fn tagged_table() -> Table<Op, Name> {
  header: Argument<Name> = structure(:header, register(0), :input, 16, [
    unsigned(:kind, field(0)),
    choice(:kind, [
      Case { values: [1], arguments: [unsigned(:offset, field(8))] },
      Case { values: [2], arguments: [string(:path, field(8), 4)] },
    ]),
  ])

  Table.new([Call { number: 1, op: Op.only, arguments: [header] }])
}

fn make_tagged_calls(table: Table<Op, Name>) {
  var gate = Gate.new(table), view = ThreadView {}
  for _ in 0..3 {
    var saved = x86_64.registers(1, [0x1000])
    outcome = gate.dispatch(edit saved, edit view, (edit request, edit _) => {
      kind = request.uint(:kind)
      expect request.has(:offset) == (kind == 1) and request.has(:path) == (kind == 2)
      expect kind == 1 or request.bytes(:path) == "ab".bytes
      0
    })

    expect outcome == :done(0)
  }
}

test "a handler's case matches its selector, however another thread changes that" {
  var space = good_program()
  space.poke(0x1000, words([1, 0x1100]))
  table = tagged_table()
  with Pages = SharedPages { space } {
    simulate(only: [], () => {
      _ = cores.map([0, 1, 2], thread => if thread == 0 {
        meddle(Target { address: 0x1000, good: 1, bad: 2 })
      } else {
        make_tagged_calls(table)
      })
    })
  }
}
