// Times common calls, and then the largest that Linux allows, on simulated memory.

import callgate { Gate, Options, Request, Table }
import callgate/arguments {
  Call, Versions, field, flags, register, signed, stream, stream_list, string, structure,
  structure_list, unsigned, versioned,
}
import callgate/memory { AddressSpace }
import callgate/registers { x86_64 }

type Op = close | fstat | poll | epoll_wait | read | writev | openat2
type Name = fd | path | size | count | data | record | events | ready | mode

const calls: List<Call<Op, Name>> = [
  Call {
    number: 0,
    op: :read,
    arguments: [unsigned(:size, register(2)), stream(:data, register(1), :output, size: :size)],
    counts: :data,
  },
  Call { number: 3, op: :close, arguments: [signed(:fd, register(0, 4), low: 0)] },
  Call {
    number: 5,
    op: :fstat,
    arguments: [structure(:record, register(1), :output, 144, [signed(:size, field(48))])],
  },
  Call {
    number: 7,
    op: :poll,
    arguments: [
      unsigned(:count, register(1)),
      structure_list(:record, register(0), :both, count: :count, max_count: 1024, item_size: 8, [
        signed(:fd, field(0, 4)),
        flags(:events, field(4, 2), 0x3ff),
        unsigned(:ready, field(6, 2)),
      ]),
    ],
  },
  Call {
    number: 20,
    op: :writev,
    arguments: [
      unsigned(:count, register(2)),
      stream_list(:data, register(1), :input, count: :count, max_count: 1024),
    ],
    counts: :data,
  },
  Call {
    number: 232,
    op: :epoll_wait,
    arguments: [
      unsigned(:count, register(2)),
      structure_list(:record, register(1), :output, count: :count, max_count: 1024, item_size: 12, [
        unsigned(:ready, field(0, 4)),
      ]),
    ],
    counts: :record,
  },
  Call {
    number: 437,
    op: :openat2,
    arguments: [
      string(:path, register(1), 4095),
      unsigned(:size, register(3)),
      versioned(
        :record,
        register(2),
        :input,
        :argument(:size),
        Versions { oldest: 24, current: 24 },
        [unsigned(:mode, field(8), high: 0o7777)],
      ),
    ],
  },
]

// Where the program keeps things.
const zeros = 0x1_0000
const short_path = 0x1000
const long_path = 0x2000
const small_buffers = 0x3000
const large_buffers = 0x4000
const data_size = 2 << 20

fn program() -> AddressSpace {
  var space = AddressSpace.new()
  space.map(short_path, zeros + data_size)
  space.poke(short_path, "/usr/share/zoneinfo/Europe/Lisbon")
  space.poke(long_path, "x".repeat(4095))
  for (list, count, size) in [(small_buffers, 8, u64(64)), (large_buffers, 1024, data_size)] {
    for at in 0..count {
      space.poke(list + 16 * at, concat([u64(zeros).le_bytes(), size.le_bytes()]))
    }
  }

  space
}

fn handle(edit request: Request<Op, Name>, edit space: AddressSpace, edit block: [u8]) -> Int {
  match request.op() {
    :close => request.int(:fd)
    :fstat => {
      request.set(:size, 1234)
      0
    }
    :poll => {
      for item in 0..request.count(:record) {
        request.set(:ready, request.uint(:events, item), item)
      }

      request.count(:record)
    }
    :epoll_wait => {
      for item in 0..request.count(:record) { request.set(:ready, 1, item) }
      request.count(:record)
    }
    :read => request.write(:data, edit space, block)
    :writev => {
      var total = 0
      loop {
        size = request.read(:data, edit space, edit block)
        total += size
        if size < block.size { return total }
      }
    }
    :openat2 => request.bytes(:path).size + Int(request.uint(:mode))
  }
}

data Case { title: Text, number: u64, arguments: List<u64>, result: Int, repeats: Int }

const cases: List<Case> = [
  Case { title: "close", number: 3, arguments: [5], result: 5, repeats: 10_000_000 },
  Case { title: "fstat", number: 5, arguments: [0, zeros], result: 0, repeats: 3_000_000 },
  Case {
    title: "read 4 KiB",
    number: 0,
    arguments: [0, zeros, 4096],
    result: 4096,
    repeats: 1_000_000,
  },
  Case {
    title: "openat2",
    number: 437,
    arguments: [0, short_path, 0x8000, 24],
    result: 33,
    repeats: 3_000_000,
  },
  Case {
    title: "writev 8 x 64 B",
    number: 20,
    arguments: [0, small_buffers, 8],
    result: 512,
    repeats: 1_000_000,
  },
  Case {
    title: "openat2, largest",
    number: 437,
    arguments: [0, long_path, 0x8000, 4096],
    result: 4095,
    repeats: 100_000,
  },
  Case { title: "poll 1024", number: 7, arguments: [0x8000, 1024], result: 1024, repeats: 10_000 },
  Case {
    title: "epoll_wait 1024",
    number: 232,
    arguments: [0, zeros, 1024],
    result: 1024,
    repeats: 10_000,
  },
  Case {
    title: "writev 1024 x 2 MiB",
    number: 20,
    arguments: [0, large_buffers, 1024],
    result: 1 << 31,
    repeats: 2,
  },
]

fn main() {
  table = Table.new(calls, Options { max_scratch: 32 << 10 })
  var gate = Gate.new(table), space = program(), block = List.filled(64 << 10, u8(0))
  Console.print("The scratch area is {table.scratch_size()} bytes.")
  for case in cases {
    var saved = x86_64.registers(case.number, case.arguments)
    start = Clock.monotonic()
    for _ in 0..case.repeats {
      saved[x86_64.number] = case.number
      outcome = gate.dispatch(edit saved, edit space, (edit request, edit user) => {
        handle(edit request, edit user, edit block)
      })

      if outcome.return_value() != case.result { panic("{case.title} ended with {outcome}") }
    }

    nanoseconds = (Clock.monotonic() - start).micros() * 1000 / case.repeats
    Console.print("{case.title.pad_end(20)}{nanoseconds.with_commas().pad_start(12)} ns")
  }
}
