// Plays a program that makes good, old, new and bad calls to the kernel in kernel.stet.

import callgate { Gate }
import callgate/memory { AddressSpace }
import callgate/registers { x86_64 }
import ./kernel { Kernel, Name, Op, new_gate }

data Machine { kernel: Kernel = Kernel {}, gate: Gate<Op, Name>, space: AddressSpace }

fn Machine.call(edit self, title: Str, number: u64, arguments: [u64]) {
  Console.print(title)
  var saved = x86_64.registers(number, arguments)
  note = match @kernel.trap(edit @gate, edit saved, edit @space) {
    :done(_) => ""
    :partial(partial) => " (a page of {partial.argument} is missing after {partial.copied} bytes)"
    :refused(refusal) => " ({refusal.argument}: {refusal.reason})"
    :unknown_call => " (no such call)"
  }

  Console.print("  returns {Int.wrap(saved[x86_64.result])}{note}")
}

fn words(numbers: [u64]) -> List<u8> { numbers.flat_map(number => number.le_bytes().list()) }

fn main() {
  // The program has one page, from 0x1000 to 0x2000.
  var machine = Machine { gate: new_gate(), space: AddressSpace.new() }
  machine.space.map(0x1000, 0x1000)

  machine.space.poke(0x1000, "notes.txt\0")
  machine.space.poke(0x1100, words([2, 0, 8, 0, 1]))
  machine.call("openat2 from an old program, with 16 bytes", 437, [0, 0x1000, 0x1100, 16])
  machine.call("from a new one, with 8 unknown bytes that are zero", 437, [0, 0x1000, 0x1100, 32])
  machine.call("from one that wants a feature that this kernel lacks", 437, [0, 0x1000, 0x1100, 40])
  machine.call("with a path in the kernel's memory", 437, [0, 0xffff_8000_0000_0000, 0x1100, 24])

  machine.space.poke(0x1200, "world, hello ")
  machine.space.poke(0x1300, words([0x1207, 6, 0x1200, 5]))
  machine.call("writev of two buffers", 20, [1, 0x1300, 2])
  machine.call("read into a buffer that runs off the page", 0, [0, 0x1ffb, 100])
  machine.call("read of the rest", 0, [0, 0x1400, 100])

  received = machine.space.peek(0x1ffb, 5) + machine.space.peek(0x1400, 6)
  Console.print("The program got: {received.utf8_lossy()}")

  machine.space.poke(0x1500, [50, 0, 132, 0])
  machine.call("ioctl that sets the window's size", 16, [0, 0x5414, 0x1500])
  machine.call("one that gets it", 16, [0, 0x5413, 0x1600])
  Console.print("The program got: {machine.space.peek(0x1600, 4).map(byte => Int(byte))}")
  machine.call("one that takes a number", 16, [0, 0x540b, 2])
  machine.call("with a number that's out of range", 16, [0, 0x540b, 3])
  machine.call("one that takes nothing, with junk in its register", 16, [0, 0x5451, 1 << 63])
  machine.call("one that this kernel lacks", 16, [0, 0x9999, 0x1500])
}
