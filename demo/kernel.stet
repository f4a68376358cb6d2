// A tiny kernel with three of Linux's calls: a pipe that can be written and read, and an openat2
// whose structure has grown a field.

import callgate { Gate, Request, Table }
import callgate/arguments {
  Call, Versions, field, flags, register, signed, stream, stream_list, string, unsigned, versioned,
}
import callgate/memory { AddressSpace }
import callgate/outcome { Outcome }

pub type Op = read | writev | openat2
pub type Name = fd | data | size | count | path | how | open_flags | resolve

// In this kernel, the first version of the structure had no `resolve`.
const open_how = Versions { oldest: 16, current: 24 }

const calls: List<Call<Op, Name>> = [
  Call {
    number: 0,
    op: :read,
    arguments: [
      signed(:fd, register(0, width: 4), low: 0),
      unsigned(:size, register(2)),
      stream(:data, register(1), :output, size: :size),
    ],
    counts: :data,
  },
  Call {
    number: 20,
    op: :writev,
    arguments: [
      signed(:fd, register(0, width: 4), low: 0),
      unsigned(:count, register(2)),
      stream_list(:data, register(1), :input, count: :count, max_count: 16),
    ],
    counts: :data,
  },
  Call {
    number: 437,
    op: :openat2,
    arguments: [
      string(:path, register(1), max_length: 255),
      unsigned(:size, register(3)),
      versioned(:how, register(2), :input, size: :argument(:size), open_how, [
        flags(:open_flags, field(0), known: 0o3),
        flags(:resolve, field(16), known: 0x3f),
      ]),
    ],
  },
]

const pipe_capacity = 4096

pub data Kernel { pipe: List<u8> = [], next_fd: Int = 3 }

pub fn new_gate() -> Gate<Op, Name> { Gate.new(Table.new(calls)) }

// The kernel's entry point.
pub fn Kernel.trap(
  edit self,
  edit gate: Gate<Op, Name>,
  edit saved: [u64],
  edit space: AddressSpace,
) -> Outcome<Name> {
  gate.dispatch(edit saved, edit space, (edit request, edit memory) => match request.op() {
    :read => @read_pipe(edit request, edit memory)
    :writev => @write_pipe(edit request, edit memory)
    :openat2 => @open(request)
  })
}

// Only the bytes that arrived leave the pipe, so a missing page loses none.
fn Kernel.read_pipe(edit self, edit request: Request<Op, Name>, edit memory: AddressSpace) -> Int {
  sent = request.write(:data, edit memory, @pipe)
  @pipe.remove_range(0, sent)
  sent
}

fn Kernel.write_pipe(edit self, edit request: Request<Op, Name>, edit memory: AddressSpace) -> Int {
  var block = [u8(0); pipe_capacity]
  received = request.read(:data, edit memory, edit block[..pipe_capacity - @pipe.size])
  @pipe.extend(block[..received])
  received
}

// There's nothing to check here, and no sign of which version the program was built for.
fn Kernel.open(edit self, request: Request<Op, Name>) -> Int {
  path = request.bytes(:path).utf8_lossy()
  Console.print("  kernel: opening {path} with resolve = {request.uint(:resolve)}")
  @next_fd += 1
  @next_fd - 1
}
