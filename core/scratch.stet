// The fixed area that holds a call's arguments and results, and the code that fills and empties it.

import ../memory { Address, UserMemory }
import ../outcome { Reason }
import ../registers { Convention }
import ./buffer_lists { copy_buffer_list }
import ./copying { Span, copy_in, empty_span, user_span }
import ./cursor { Cursor }
import ./kinds { Pieces, Sizing }
import ./layout { Cell, Footprint, Step, part_of }
import ./numbers { load_word }
import ./strings { copy_string, copy_strings }
import ./versions { check_size, copy_structure }

// No list changes its size. They aren't cleared between calls, so a slot says how much of its parts
// of the others belongs to this call.
pub data Scratch { bytes: List<u8>, spans: List<Span>, slots: List<Slot>, user_end: Address }

// What's known about one of a call's pointers. Keep `layout.slot_size` in step with this.
pub data Slot {
  is_null: Bool = false,
  size: Size = 0,    // How many bytes the program has there.
  count: Size = 0,   // How many items it has, if it's a list.
  filled: Size = 0,  // How many of its scratch bytes are to be copied back.
  span_count: Size = 0,
  cursor: Cursor = Cursor(),
}

// The position of the step whose argument was refused, and why.
pub data Objection { step: Size, reason: Reason }

// The position of the step that met a missing page, and how many bytes came before that.
pub data Shortfall { step: Size, copied: Size }

pub fn Scratch.new(footprint: Footprint, user_end: Address) -> Scratch {
  Scratch {
    bytes: List.filled(footprint.bytes, 0),
    spans: List.filled(footprint.spans, empty_span),
    slots: List.filled(footprint.slots, Slot {}),
    user_end,
  }
}

pub fn Scratch.word(self, cell: Cell) -> u64 { load_word(@bytes, cell.offset, cell.width) }

pub fn Scratch.copy_registers(edit self, saved: [u64], convention: Convention) {
  for position, register in convention.arguments {
    @bytes.store_le64(position * 8, saved[register])
  }
}

// Copies and checks each argument in turn, and stops at the first that's bad.
pub fn Scratch.fetch_all<M: UserMemory>(edit self, edit memory: M, steps: [Step]) -> Objection? {
  for position, step in steps {
    @fetch(edit memory, step) catch reason { return Objection { step: position, reason } }
  }

  none
}

fn Scratch.fetch<M: UserMemory>(edit self, edit memory: M, step: Step) fails Reason {
  word = @word(step.cell)
  if word == 0 and step.may_be_null {
    @slots[step.slot] = Slot { is_null: true }
    if step.kind is :structure(_, _, _) { part_of(edit @bytes, step.bytes).fill(0) }
    return
  }

  match step.kind {
    :number(rule) => if rule.objection(word, step.cell.width) is some(reason) { fail reason }
    :string(_) => {
      size = copy_string(edit memory, word, @user_end, edit part_of(edit @bytes, step.bytes))
      @slots[step.slot] = Slot { size }
    }
    :string_list(_) => {
      edit area = part_of(edit @bytes, step.bytes)
      packed = copy_strings(edit memory, word, step.cell.width, @user_end, edit area)
      @slots[step.slot] = Slot { size: packed.size, count: packed.count }
    }
    :buffer(pieces, direction, _) => {
      @slots[step.slot] = @locate_pieces(edit memory, step, word, pieces)
      if direction.is_read { @copy_input(edit memory, step) }
    }
    :stream(pieces, _) => @slots[step.slot] = @locate_pieces(edit memory, step, word, pieces)
    :structure(direction, sizing, versions) => {
      size = @fetch_size(edit memory, step, word, sizing)
      check_size(versions, size)
      @slots[step.slot] = @locate(step, word, size)

      // A size in the first field has been copied already, and mustn't be read again.
      rest = part_of(@spans, step.spans)[0].after(sizing.leading_size())
      edit known = part_of(edit @bytes, step.bytes)[sizing.leading_size()..]
      if direction.is_read { copy_structure(edit memory, rest, edit known) } else { known.fill(0) }
    }
  }
}

// Returns the size that a program gives for its structure.
fn Scratch.fetch_size<M: UserMemory>(
  edit self,
  edit memory: M,
  step: Step,
  pointer: u64,
  sizing: Sizing,
) -> u64 fails Reason {
  match sizing {
    :fixed => u64(step.bytes.size)
    :argument => @word(step.length)
    :leading(width) => {
      edit first_field = part_of(edit @bytes, step.bytes)[..width]
      span = user_span(pointer, u64(width), @user_end) else fail :bad_address
      if copy_in(edit memory, span, edit first_field) < width { fail :bad_address }
      load_word(first_field, 0, width)
    }
  }
}

// Checks the addresses of an argument that's in one piece.
fn Scratch.locate(edit self, step: Step, pointer: u64, size: u64) -> Slot fails Reason {
  span = user_span(pointer, size, @user_end) else fail :bad_address
  part_of(edit @spans, step.spans)[0] = span
  Slot { size: span.size, span_count: 1 }
}

fn Scratch.locate_pieces<M: UserMemory>(
  edit self,
  edit memory: M,
  step: Step,
  pointer: u64,
  pieces: Pieces,
) -> Slot fails Reason {
  length = @word(step.length)
  if pieces is :one { return @locate(step, pointer, length) }

  edit spans = part_of(edit @spans, step.spans)
  located = copy_buffer_list(edit memory, pointer, length, step.cell.width, @user_end, edit spans)
  Slot { size: located.size, span_count: located.span_count }
}

// Copies in all of an argument whose addresses have been checked.
fn Scratch.copy_input<M: UserMemory>(edit self, edit memory: M, step: Step) fails Reason {
  slot = @slots[step.slot]
  if slot.size > step.bytes.size { fail :too_large }

  var cursor = Cursor()
  spans = part_of(@spans, step.spans)[..slot.span_count]
  edit into = part_of(edit @bytes, step.bytes)[..slot.size]
  if cursor.read(edit memory, spans, edit into) < into.size { fail :bad_address }
}

// A structure is only copied back if its handler has changed it, and then all of it is.
pub fn Scratch.mark_changed(edit self, step: Step) {
  if step.kind is not :structure(:output | :both, _, _) { panic("this isn't an output structure") }
  @slots[step.slot].filled = step.bytes.size
}

// Copies back what the handler has filled in, and stops at the first missing page. A stream has
// nothing filled in, but its cursor may already have met one.
pub fn Scratch.deliver_all<M: UserMemory>(
  edit self,
  edit memory: M,
  steps: [Step],
  results: [Size],
) -> Shortfall? {
  for position in results {
    step = steps[position]
    edit slot = @slots[step.slot]
    spans = part_of(@spans, step.spans)[..slot.span_count]
    _ = slot.cursor.write(edit memory, spans, part_of(@bytes, step.bytes)[..slot.filled])
    if slot.filled > 0 and step.kind is :structure(_, _, _) {
      slot.cursor.write_zeros(edit memory, spans)
    }

    if slot.cursor.is_stopped {
      return Shortfall { step: position, copied: slot.cursor.moved }
    }
  }

  none
}
