// A program leaves fields out by passing an old version of their structure, or null for it. They
// then read as zeros, which mustn't make the gate refuse a pointer whose size is somewhere else.

import ./layout { Step }

// The bytes from `start` on are left out of the structure that's at this position among the steps.
data Omission { structure: Size, start: Size }

// What an omission does to an argument. One in a list that's left out doesn't occur at all.
type Fate = supplied | zero | absent

// Says whether a program could be refused for leaving out just one of a pointer and its length.
// `steps` are those that come before the pointer.
pub fn is_split_from_length(steps: [Step], pointer: Step, length: Step) -> Bool {
  for structure, step in steps {
    :structure(_, _, versions) = step.kind else continue
    oldest = Omission { structure, start: versions.oldest }
    if oldest.takes_pointer(steps, pointer, length) or oldest.takes_size(steps, pointer, length) {
      return true
    }

    if not step.may_be_null { continue }
    null = Omission { structure, start: 0 }
    if null.takes_pointer(steps, pointer, length) { return true }

    // A program that passes null for a size can do so for its structure too, as with `accept`.
    if null.takes_size(steps, pointer, length) and not pointer.may_be_null { return true }
  }

  false
}

// The pointer becomes a null that it doesn't allow, unless its length happens to be zero.
fn Omission.takes_pointer(self, steps: [Step], pointer: Step, length: Step) -> Bool {
  not pointer.may_be_null and @fate(steps, pointer) == :zero and @fate(steps, length) == :supplied
}

// A structure is still there, and its size becomes a zero that it doesn't allow.
fn Omission.takes_size(self, steps: [Step], pointer: Step, length: Step) -> Bool {
  :structure(_, _, versions) = pointer.kind else return false
  versions.oldest > 0 and @fate(steps, pointer) == :supplied and @fate(steps, length) == :zero
}

// Follows an argument's holders outward, to the field of this structure that leads to it.
fn Omission.fate(self, steps: [Step], step: Step) -> Fate {
  var field = step, earlier = steps, is_in_list = false
  loop {
    decreases earlier.size

    position = field.holder else return :supplied
    holder = earlier[position]
    if position == @structure {
      if field.cell.offset - holder.bytes.offset < @start { return :supplied }
      return if is_in_list { :absent } else { :zero }
    }

    if holder.kind is :structure_list(_, _, _) { is_in_list = true }
    field = holder
    earlier = earlier[..position]
  }
}
