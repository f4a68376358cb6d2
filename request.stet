// What a handler sees of a call.

part of callgate

// A call whose arguments have all been copied and checked. Asking for a name that the call doesn't
// have, or for the wrong kind of value, is a bug in the handler, and panics.
//
// For an argument inside a `structure_list`, `item` says which of the list's structures is meant,
// and has to be less than the list's `count`.
pub unique type Request<Op: Plain, Name: Plain + Equal> {
  table: Frozen<Contents<Op, Name>>,
  call: Size,  // Its position among the table's plans.
  scratch: Scratch,
}

pub fn Request.op(self) -> Op { @table.plans[@call].op }

// Returns a `signed` argument.
pub fn Request.int(self, name: Name, item: Size = 0) -> Int {
  step = @step(name, item)
  if step.kind is not :number(:signed(_, _)) { panic("this argument isn't a signed number") }
  sign_extend(@scratch.word(step.cell, item), step.cell.width)
}

// Returns an `unsigned` or a `flags` argument.
pub fn Request.uint(self, name: Name, item: Size = 0) -> u64 {
  step = @step(name, item)
  if step.kind is not :number(:unsigned(_, _) | :flags(_)) {
    panic("this argument isn't an unsigned number or flags")
  }

  @scratch.word(step.cell, item)
}

// Changes a number in an output structure. The value has to fit in the field.
pub fn Request.set(edit self, name: Name, value: i128, item: Size = 0) {
  step = @step(name, item)
  :number(rule) = step.kind else panic("this argument isn't a number")
  word = rule.encode(value, step.cell.width) else panic("the value doesn't fit in its field")
  holder = @table.plans[@call].steps[step.holder else panic("a register can't be set")]
  @scratch.mark_changed(holder, item)
  store_word(edit @scratch.bytes, step.cell.offset_for(item), step.cell.width, word)
}

// Returns all of an output structure, for what `set` can't write, such as an array of characters.
pub fn Request.edit_bytes(edit self, name: Name, item: Size = 0) -> edit [u8] {
  step = @step_for_bytes(name, item)
  @scratch.mark_changed(step, item)
  part_of(edit @scratch.bytes, step.bytes, item)
}

// Says whether the program passed null for a pointer that's marked `or_null`.
pub fn Request.is_null(self, name: Name, item: Size = 0) -> Bool {
  @slot(@step(name, item), item).is_null
}

// Returns how many bytes the program passed, or has room for.
pub fn Request.size(self, name: Name, item: Size = 0) -> Size {
  @slot(@step(name, item), item).size
}

// Returns the kernel's copy of a structure, an input buffer, or a string without its terminator.
// Given a list of structures, it returns the one that `item` picks, and so does `edit_bytes`.
pub fn Request.bytes(self, name: Name, item: Size = 0) -> [u8] {
  step = @step_for_bytes(name, item)
  match step.kind {
    :string(_) | :buffer(_, :input | :both, _) => @held(step, item)
    :structure(_, _, _) | :structure_list(_, _, _) => part_of(@scratch.bytes, step.bytes, item)
    else => panic("this argument has no bytes to read")
  }
}

// Returns how many more bytes `put` would accept.
pub fn Request.room(self, name: Name, item: Size = 0) -> Size {
  step = @output_step(name, item)
  room_in(step, @slot(step, item))
}

// Adds bytes to an output buffer, to be copied back once the handler returns. Returns how many
// there was room for. The program's other bytes are left alone.
pub fn Request.put(edit self, name: Name, bytes: [u8], item: Size = 0) -> Size {
  step = @output_step(name, item)
  edit slot = @scratch.slots[step.slot + item]
  size = min(bytes.size, room_in(step, slot))
  edit area = part_of(edit @scratch.bytes, step.bytes, item)
  area[slot.filled..slot.filled + size].copy_from(bytes[..size])
  slot.filled += size
  size
}

fn Request.output_step(self, name: Name, item: Size) -> Step {
  step = @step(name, item)
  if step.kind is not :buffer(_, :output | :both, _) {
    panic("this argument isn't an output buffer")
  }

  step
}

fn room_in(step: Step, slot: Slot) -> Size { min(slot.size, step.bytes.size) - slot.filled }

// Fills `into` with an input stream's next bytes, and returns how many there were. That's fewer
// only if the stream has ended, or a page is missing. The call's outcome is then partial, and the
// stream gives nothing more.
pub fn Request.read<Op: Plain, Name: Plain + Equal, M: UserMemory>(
  edit self,
  name: Name,
  edit memory: M,
  edit into: [u8],
  item: Size = 0,
) -> Size {
  claim result <= into.size

  step = @step(name, item)
  if step.kind is not :stream(_, :input) { panic("this argument isn't an input stream") }
  edit slot = @scratch.slots[step.slot + item]
  spans = part_of(@scratch.spans, step.spans, item)[..slot.span_count]
  slot.cursor.read(edit memory, spans, edit into)
}

// Sends bytes to an output stream, and returns how many arrived. It stops as `read` does. A pipe or
// a socket should keep the rest, so that a missing page loses nothing.
pub fn Request.write<Op: Plain, Name: Plain + Equal, M: UserMemory>(
  edit self,
  name: Name,
  edit memory: M,
  bytes: [u8],
  item: Size = 0,
) -> Size {
  claim result <= bytes.size

  step = @step(name, item)
  if step.kind is not :stream(_, :output) { panic("this argument isn't an output stream") }
  edit slot = @scratch.slots[step.slot + item]
  spans = part_of(@scratch.spans, step.spans, item)[..slot.span_count]
  slot.cursor.write(edit memory, spans, bytes)
}

// Returns how many strings or structures a list has.
pub fn Request.count(self, name: Name, item: Size = 0) -> Size {
  step = @step(name, item)
  if step.kind is not :string_list(_) | :structure_list(_, _, _) {
    panic("this argument isn't a list")
  }

  @slot(step, item).count
}

// Returns the strings of a `string_list`, for a `for` loop.
pub fn Request.strings(self, name: Name, item: Size = 0) -> Strings {
  step = @step(name, item)
  if step.kind is not :string_list(_) { panic("this argument isn't a list of strings") }
  Strings { rest: @held(step, item) }
}

pub type Strings { rest: [u8] }

pub Strings is Iterator {
  fn next(edit self) -> [u8]? {
    (string, rest) = @rest.cut(0)
    @rest = try rest
    string
  }
}

fn Request.held(self, step: Step, item: Size) -> [u8] {
  from self

  part_of(@scratch.bytes, step.bytes, item)[..@slot(step, item).size]
}

fn Request.slot(self, step: Step, item: Size) -> read Slot {
  if step.kind is :number(_) { panic("this argument isn't a pointer") }
  @scratch.slots[step.slot + item]
}

// Checking `item` keeps a handler from what an earlier, longer call left in the scratch area.
fn Request.step(self, name: Name, item: Size) -> Step {
  step = @find(name)
  if item >= @scratch.occurrences(step) { panic("this call has no such item") }
  step
}

// Like `step`, but given a list of structures itself, `item` picks one of those.
fn Request.step_for_bytes(self, name: Name, item: Size) -> Step {
  step = @find(name)
  count = if step.kind is :structure_list(_, _, _) {
    @scratch.slots[step.slot].count
  } else {
    @scratch.occurrences(step)
  }

  if item >= count { panic("this call has no such item") }
  step
}

fn Request.find(self, name: Name) -> read Step {
  plan = @table.plans[@call]
  plan.steps[plan.names.find(name) else panic("this call has no argument of that name")]
}
