// The fixed area that holds a call's arguments, and the code that fills it.

import ../outcome { Reason }
import ../registers { Convention }
import ./numbers { load_word }
import ./plan { Cell, Step }

pub type Scratch { bytes: List<u8> }

// The position of the step whose argument was refused, and why.
pub data Objection { step: Size, reason: Reason }

pub fn Scratch.new(byte_count: Size) -> Scratch { Scratch { bytes: List.filled(byte_count, 0) } }

pub fn Scratch.word(self, cell: Cell) -> u64 { load_word(@bytes, cell.offset, cell.width) }

pub fn Scratch.copy_registers(edit self, saved: [u64], convention: Convention) {
  for position, register in convention.arguments {
    @bytes.store_le64(position * 8, saved[register])
  }
}

// Checks each argument in turn, and stops at the first that's bad.
pub fn Scratch.fetch_all(edit self, steps: [Step]) -> Objection? {
  for position, step in steps {
    @fetch(step) catch reason { return Objection { step: position, reason } }
  }

  none
}

fn Scratch.fetch(edit self, step: Step) fails Reason {
  word = @word(step.cell)
  match step.kind {
    :number(rule) => if rule.objection(word, step.cell.width) is some(reason) { fail reason }
  }
}
