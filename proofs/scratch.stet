// Why fetching or changing one argument leaves the others as they were.

part of scratch

proof fn word_is_kept(before: [u8], after: [u8], end: Int, cell: Cell, item: Int, copies: Int) {
  require agree_up_to(after, before, end) and cell.fits_in(end, copies) and 0 <= item < copies
  claim word_at(after, cell, item) == word_at(before, cell, item)
}

proof fn window_is_kept<T: Exact>(before: [T], after: [T], end: Int, start: Int, size: Int) {
  require agree_up_to(after, before, end) and start + size <= end
  claim identical(window(after, start, size), window(before, start, size))
}

proof fn fetched_is_kept(
  before: Scratch,
  after: Scratch,
  step: Step,
  item: Int,
  other: Step,
  at: Int,
) {
  require after.keeps_all_before(before, step, item)
  require step.is_pointer() and before.has_room_for(step, item) and before.has_room_for(other, at)
  require step.comes_after(other) or (other == step and at < item)
  claim identical(after.fetched(other, at), before.fetched(other, at))

  end = step.bytes.start_of(item)
  word_is_kept(before.bytes, after.bytes, end, other.cell, at, other.copies())
  if other.is_pointer() {
    slot = before.slot_of(other, at)
    prove identical(after.slot_of(other, at), slot)
    parts = if other.kind is :structure_list(_, max_count, _) {
      min(slot.count, max_count)
    } else {
      1
    }

    window_is_kept(
      before.bytes,
      after.bytes,
      end,
      other.bytes.start_of(at),
      parts * other.bytes.size,
    )
  }
}

proof fn items_are_kept(
  before: Scratch,
  after: Scratch,
  step: Step,
  item: Int,
  other: Step,
  count: Int,
) {
  require after.keeps_all_before(before, step, item)
  require step.is_pointer() and before.has_room_for(step, item)
  require count == 0 or before.has_room_for(other, count - 1)
  require step.comes_after(other) or (other == step and count <= item)
  require before.has_allowed_items(other, count)
  claim after.has_allowed_items(other, count) and after.count_of(other) == before.count_of(other)

  prove every at in 0..count {
    after.fetched(other, at).is_allowed(other, after.user_end) and after.is_sound(other, at)
  } by {
    fetched_is_kept(before, after, step, item, other, at)
  }
}

proof fn allowed_are_kept(
  before: Scratch,
  after: Scratch,
  steps: [Step],
  position: Int,
  item: Int,
) {
  require 0 <= position < steps.size and before.suits(steps)
  require steps[position].is_pointer() and 0 <= item < steps[position].copies()
  require after.keeps_all_before(before, steps[position], item)
  require before.has_allowed(steps[..position]) and before.has_allowed_items(steps[position], item)
  claim after.has_allowed(steps[..position]) and after.has_allowed_items(steps[position], item)
  claim after.count_of(steps[position]) == before.count_of(steps[position])

  step = steps[position]
  items_are_kept(before, after, step, item, step, item)
  prove every other in steps[..position] {
    after.count_of(other) <= other.copies()
      and after.has_allowed_items(other, after.count_of(other))
  } by {
    items_are_kept(before, after, step, item, other, before.count_of(other))
  }
}

// A field occurs as often as its holder does, or as its list has items.
proof fn count_is_limited(scratch: Scratch, steps: [Step], position: Int) {
  require 0 <= position < steps.size
    and scratch.suits(steps)
    and scratch.has_allowed(steps[..position])
  claim scratch.count_of(steps[position]) <= steps[position].copies()
}

// No two arguments share a slot.
internal proof fn stays_ready(
  before: Scratch,
  after: Scratch,
  steps: [Step],
  step: Step,
  item: Int,
) {
  require before.suits(steps) and before.is_ready(steps)
  require steps.has(step) and step.is_pointer() and 0 <= item < before.count_of(step)
  require after.only_changes_slot(before, step, item) and after.is_sound(step, item)
  claim after.is_ready(steps)

  prove every other in steps { after.count_of(other) == before.count_of(other) }
  prove every other in steps {
    other == step or step.comes_after(other) and other.is_pointer() or other.comes_after(step)
  }
}

proof fn list_is_in_one_piece(scratch: Scratch, step: Step, item: Int) {
  require scratch.has_room_for(step, item) and scratch.is_sound(step, item)
  claim if step.kind is :structure_list(_, _, _) {
    every at in 0..scratch.slot_of(step, item).size {
      address_at(scratch.fetched(step, item).spans, at) == scratch.address_of(step, item) + at
    }
  }

  claim if step.kind is :structure_list(_, _, _) {
    every at in 0..scratch.slot_of(step, item).filled {
      scratch.fetched(step, item).bytes.get(at) == scratch.bytes.get(step.bytes.start_of(item) + at)
    }
  }
}
