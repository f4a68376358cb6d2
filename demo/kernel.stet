// A tiny kernel with four of Linux's calls: a pipe that can be written and read, an openat2 whose
// structure has grown a field, and an ioctl whose argument depends on its command.

import callgate { Gate, Request, Table, call_with_ops }
import callgate/arguments {
  Argument, Call, Case, Versions, choice, field, flags, register, signed, stream, stream_list,
  string, structure, unsigned, versioned,
}
import callgate/memory { AddressSpace }
import callgate/outcome { Outcome }

pub type Op = read | writev | openat2 | ioctl | get_window | set_window | flush

pub type Name =
  | fd
  | data
  | size
  | count
  | path
  | how
  | open_flags
  | resolve
  | command
  | window
  | rows
  | columns
  | queue

// In this kernel, the first version of the structure had no `resolve`.
const open_how = Versions { oldest: 16, current: 24 }

const window_fields: List<Argument<Name, Op>> = [
  unsigned(:rows, field(0, width: 2)),
  unsigned(:columns, field(2, width: 2)),
]

// These are TIOCGWINSZ, TIOCSWINSZ, TCFLSH, and then FIONCLEX and FIOCLEX, which take no argument.
const commands: List<Case<Name, Op>> = [
  Case {
    values: [0x5413],
    arguments: [structure(:window, register(2), :output, 8, window_fields)],
    op: :get_window,
  },
  Case {
    values: [0x5414],
    arguments: [structure(:window, register(2), :input, 8, window_fields)],
    op: :set_window,
  },
  Case { values: [0x540b], arguments: [unsigned(:queue, register(2), high: 2)], op: :flush },
  Case { values: [0x5450, 0x5451] },
]

const no_such_command = 25  // ENOTTY

const calls: List<Call<Op, Name>> = [
  Call {
    number: 0,
    op: :read,
    arguments: [
      signed(:fd, register(0, width: 4), low: 0),
      unsigned(:size, register(2)),
      stream(:data, register(1), :output, size: :size),
    ],
    counts: :data,
  },
  call_with_ops(16, :ioctl, [
    signed(:fd, register(0, width: 4), low: 0),
    unsigned(:command, register(1, width: 4)),
    choice(:command, commands, error_number: no_such_command),
  ]),
  Call {
    number: 20,
    op: :writev,
    arguments: [
      signed(:fd, register(0, width: 4), low: 0),
      unsigned(:count, register(2)),
      stream_list(:data, register(1), :input, count: :count, max_count: 16),
    ],
    counts: :data,
  },
  Call {
    number: 437,
    op: :openat2,
    arguments: [
      string(:path, register(1), max_length: 255),
      unsigned(:size, register(3)),
      versioned(:how, register(2), :input, size: :argument(:size), open_how, [
        flags(:open_flags, field(0), known: 0o3),
        flags(:resolve, field(16), known: 0x3f),
      ]),
    ],
  },
]

const pipe_capacity = 4096

pub data Kernel { pipe: List<u8> = [], next_fd: Int = 3, rows: u64 = 24, columns: u64 = 80 }

pub fn new_gate() -> Gate<Op, Name> { Gate.new(Table.new(calls)) }

// The kernel's entry point.
pub fn Kernel.trap(
  edit self,
  edit gate: Gate<Op, Name>,
  edit saved: [u64],
  edit space: AddressSpace,
) -> Outcome<Name> {
  gate.dispatch(edit saved, edit space, (edit request, edit memory) => match request.op() {
    :read => @read_pipe(edit request, edit memory)
    :writev => @write_pipe(edit request, edit memory)
    :openat2 => @open(request)
    :get_window => @get_window(edit request)
    :set_window => @set_window(request)
    :flush => @flush()
    :ioctl => 0  // This kernel has no exec, so close-on-exec makes no difference.
  })
}

// Only the bytes that arrived leave the pipe, so a missing page loses none.
fn Kernel.read_pipe(edit self, edit request: Request<Op, Name>, edit memory: AddressSpace) -> Int {
  sent = request.write(:data, edit memory, @pipe)
  @pipe.remove_range(0, sent)
  sent
}

fn Kernel.write_pipe(edit self, edit request: Request<Op, Name>, edit memory: AddressSpace) -> Int {
  var block = [u8(0); pipe_capacity]
  received = request.read(:data, edit memory, edit block[..pipe_capacity - @pipe.size])
  @pipe.extend(block[..received])
  received
}

// There's nothing to check here, and no sign of which version the program was built for.
fn Kernel.open(edit self, request: Request<Op, Name>) -> Int {
  path = request.bytes(:path).utf8_lossy()
  Console.print("  kernel: opening {path} with resolve = {request.uint(:resolve)}")
  @next_fd += 1
  @next_fd - 1
}

fn Kernel.get_window(self, edit request: Request<Op, Name>) -> Int {
  request.set(:rows, @rows)
  request.set(:columns, @columns)
  0
}

fn Kernel.set_window(edit self, request: Request<Op, Name>) -> Int {
  (@rows, @columns) = (request.uint(:rows), request.uint(:columns))
  0
}

// The pipe is both the input queue and the output queue.
fn Kernel.flush(edit self) -> Int {
  @pipe.clear()
  0
}
