// Where things are in the scratch area. All of this is settled when the table is made.

import ../arguments { Width }
import ../registers { argument_registers }
import ./kinds { Kind }

// The scratch area's bytes begin with a copy of the argument registers.
const registers_size = argument_registers * 8

// The sizes in bytes of a `copying.Span` and a `scratch.Slot`.
const span_size = 16
const slot_size = 72

// How many items each of the scratch area's three lists needs.
pub data Footprint { bytes: Size = registers_size, spans: Size = 0, slots: Size = 0 }

pub fn Footprint.size(self) -> Int { @bytes + @spans * span_size + @slots * slot_size }

// Returns the smallest footprint that has room for either.
pub fn Footprint.union(self, other: Footprint) -> Footprint {
  Footprint {
    bytes: max(@bytes, other.bytes),
    spans: max(@spans, other.spans),
    slots: max(@slots, other.slots),
  }
}

// Where a number or a pointer is among the bytes. Inside a list of structures, each item's is
// `stride` after the last.
pub data Cell { offset: Size = 0, stride: Size = 0, width: Width = 8 }

pub fn Cell.offset_for(self, item: Size) -> Size { @offset + item * @stride }

// The part of one of the lists that belongs to an argument. Inside a list of structures, each item
// has a part of this size, one after another.
pub data Area { offset: Size = 0, size: Size = 0 }

pub fn part_of<T>(whole: [T], area: Area, item: Size) -> edit [T] {
  start = area.offset + item * area.size
  whole[start..start + area.size]
}

// How to fetch one argument. A number only has the first four fields.
pub data Step {
  kind: Kind,
  cell: Cell,
  holder: Size?,  // The step of the structure or list that it's a field of.
  list: Size?,    // The slot of the list of structures that it's inside, at any depth.
  may_be_null: Bool = false,
  length: Cell = Cell {},  // The number that gives its size or its count, if it has one.
  slot: Size = 0,          // Inside a list, this is the first item's, and the others follow.
  bytes: Area = Area {},   // For a list of structures, this is its first item.
  spans: Area = Area {},
}
