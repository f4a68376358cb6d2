// This file is only here for its proofs. The gate takes its memory and its handler from its caller,
// and generic code is proved for the types that the package gives it. So this calls it with a
// handler that uses each of a request's methods, for any table and whatever a program passes.

import ./callgate { Gate, Request }
import ./core/scratch { Scratch }
import ./memory { Address, AddressSpace, UserMemory }
import ./outcome { Outcome }

pub fn dispatch_on_simulated_memory(
  edit gate: Gate<Int, Int>,
  edit saved: [u64],
  edit space: AddressSpace,
) -> Outcome<Int> {
  claim never allocates

  gate.dispatch(
    edit saved,
    edit space,
    (edit request, edit user) => handle(edit request, edit user),
  )
}

// A proof can assume nothing about a port's answers. So this memory stands for every other,
// including one whose bytes and pages change between any two loads.
pub port Adversary {
  load(address: Address, edit into: [u8]) -> Bool
  store(address: Address, bytes: [u8]) -> Bool
}

data AnyMemory {}

AnyMemory is UserMemory {
  fn load(edit self, address: Address, edit into: [u8]) -> Bool {
    Adversary.load(address, edit into)
  }

  fn store(edit self, address: Address, bytes: [u8]) -> Bool { Adversary.store(address, bytes) }
}

pub fn dispatch_on_any_memory(edit gate: Gate<Int, Int>, edit saved: [u64]) -> Outcome<Int>
    uses Adversary {
  claim terminates

  // The handler runs once if the checks find nothing wrong, and otherwise not at all.
  claim before handle(_, _) { last Scratch.fetch_all returned none }
  claim handle.calls.size == if result is :done(_) | :partial(_) { 1 } else { 0 }

  // A call that's refused writes nothing.
  claim before Adversary.store(_, _) { last Scratch.fetch_all returned none }

  var memory = AnyMemory {}
  gate.dispatch(
    edit saved,
    edit memory,
    (edit request, edit user) => handle(edit request, edit user),
  )
}

fn handle<M: UserMemory>(edit request: Request<Int, Int>, edit memory: M) -> Int {
  var block = [u8(0); 16]
  match request.op() {
    0 => request.int(0)
    1 => Int.wrap(request.uint(0))
    2 => Int(request.is_null(0))
    3 => request.size(0)
    4 => request.bytes(0).size
    5 => request.count(0)
    6 => {
      var strings = request.strings(0)
      strings.next()?.size else 0
    }
    7 => request.room(0)
    8 => request.put(0, block)
    9 => request.read(0, edit memory, edit block)
    10 => request.write(0, edit memory, block)
    11 => request.edit_bytes(0).size
    else => {
      request.set(0, 1)
      0
    }
  }
}
