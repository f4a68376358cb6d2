// Where a processor's saved registers keep a call's number, its arguments and its result.

pub module

pub const argument_registers = 6

// Each field is a position in the list of saved registers.
pub data Convention { number: Size, arguments: [Size; argument_registers], result: Size }

// These are Linux's conventions, for registers that are saved in the order that the processor
// numbers them. On x86-64 that's rax, rcx, rdx, rbx, rsp, rbp, rsi, rdi, and then r8 to r15.
pub const x86_64: Convention = Convention { number: 0, arguments: [7, 6, 2, 10, 8, 9], result: 0 }
pub const arm64: Convention = Convention { number: 8, arguments: [0, 1, 2, 3, 4, 5], result: 0 }

pub const riscv64: Convention = Convention {
  number: 17,
  arguments: [10, 11, 12, 13, 14, 15],
  result: 10,
}

// Returns the 32 registers that a program would have as it makes a call. This is for simulated
// programs and tests. The registers that aren't given are zero.
pub fn Convention.registers(self, number: u64, arguments: [u64]) -> [u64; 32] {
  require arguments.size <= argument_registers
  require @number < 32, @arguments.all(register => register < 32)

  var saved = [u64(0); 32]
  saved[@number] = number
  for position, argument in arguments { saved[@arguments[position]] = argument }
  saved
}
