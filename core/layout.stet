// Where things are in the scratch area. All of this is settled when the table is made.

import ../arguments { Width }
import ../registers { argument_registers }
import ./kinds { Kind }

// The scratch area's bytes begin with a copy of the argument registers.
const registers_size = argument_registers * 8

// The sizes in bytes of a `copying.Span` and a `scratch.Slot`.
const span_size = 16
const slot_size = 80

// How many items each of the scratch area's three lists needs.
pub data Footprint { bytes: Size = registers_size, spans: Size = 0, slots: Size = 0 }

pub fn Footprint.size(self) -> Int { @bytes + @spans * span_size + @slots * slot_size }

// Returns the smallest footprint that has room for either.
pub fn Footprint.union(self, other: Footprint) -> Footprint {
  Footprint {
    bytes: max(@bytes, other.bytes),
    spans: max(@spans, other.spans),
    slots: max(@slots, other.slots),
  }
}

// Where a number or a pointer is among the bytes.
pub data Cell { offset: Size = 0, width: Width = 8 }

// The part of one of the lists that belongs to an argument.
pub data Area { offset: Size = 0, size: Size = 0 }

pub fn part_of<T>(items: [T], area: Area) -> edit [T] {
  items[area.offset..area.offset + area.size]
}

// How to fetch one argument. A number only has the first three fields.
pub data Step {
  kind: Kind,
  cell: Cell,
  holder: Size?,  // The step of the structure that it's a field of.
  may_be_null: Bool = false,
  length: Cell = Cell {},  // The number that gives its size or its count, if it has one.
  slot: Size = 0,
  bytes: Area = Area {},
  spans: Area = Area {},
}
