// The fixed area that holds a call's arguments, and the code that fills it.

import ../memory { Address, UserMemory }
import ../outcome { Reason }
import ../registers { Convention }
import ./numbers { load_word }
import ./plan { Area, Cell, Step }
import ./strings { copy_string, copy_strings }

// Neither list changes its size. They aren't cleared between calls, so a slot says how much of its
// area belongs to this call.
pub data Scratch { bytes: List<u8>, slots: List<Slot>, user_end: Address }

// What's known about one of a call's pointers. Keep `plan.slot_size` in step with this.
pub data Slot {
  is_null: Bool = false,
  held: Size = 0,   // How many bytes of its area were copied in.
  count: Size = 0,  // How many items it has, if it's a list.
}

// The position of the step whose argument was refused, and why.
pub data Objection { step: Size, reason: Reason }

pub fn Scratch.new(byte_count: Size, slot_count: Size, user_end: Address) -> Scratch {
  Scratch { bytes: List.filled(byte_count, 0), slots: List.filled(slot_count, Slot {}), user_end }
}

pub fn Scratch.word(self, cell: Cell) -> u64 { load_word(@bytes, cell.offset, cell.width) }

pub fn Scratch.copy_registers(edit self, saved: [u64], convention: Convention) {
  for position, register in convention.arguments {
    @bytes.store_le64(position * 8, saved[register])
  }
}

// Copies and checks each argument in turn, and stops at the first that's bad.
pub fn Scratch.fetch_all<M: UserMemory>(edit self, edit memory: M, steps: [Step]) -> Objection? {
  for position, step in steps {
    @fetch(edit memory, step) catch reason { return Objection { step: position, reason } }
  }

  none
}

fn Scratch.fetch<M: UserMemory>(edit self, edit memory: M, step: Step) fails Reason {
  word = @word(step.cell)
  if word == 0 and step.may_be_null {
    @slots[step.slot] = Slot { is_null: true }
    return
  }

  match step.kind {
    :number(rule) => if rule.objection(word, step.cell.width) is some(reason) { fail reason }
    :string(_) => {
      length = copy_string(edit memory, word, @user_end, edit part_of(edit @bytes, step.area))
      @slots[step.slot] = Slot { held: length }
    }
    :string_list(_) => {
      edit area = part_of(edit @bytes, step.area)
      packed = copy_strings(edit memory, word, step.cell.width, @user_end, edit area)
      @slots[step.slot] = Slot { held: packed.size, count: packed.count }
    }
  }
}

pub fn part_of(bytes: [u8], area: Area) -> edit [u8] { bytes[area.offset..area.offset + area.size] }
