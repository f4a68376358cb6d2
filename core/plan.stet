// Turns a call's description into a flat list of steps, and gives everything that the call can
// need a fixed place in the scratch area. Whatever is wrong with a description is found here.

import ../arguments { Argument, Call, Width }
import ../mistakes { Mistake, Problem }
import ../registers { argument_registers }
import ./kinds { Kind }

// The scratch area begins with a copy of the argument registers.
pub const registers_size = argument_registers * 8

// What a pointer's Slot counts for against the limit on scratch space.
pub const slot_size = 24

// Where a number or a pointer is in the scratch area.
pub data Cell { offset: Size, width: Width }

// The part of the scratch area that holds what a pointer leads to.
pub data Area { offset: Size = 0, size: Size = 0 }

// How to fetch one argument. A number only has the first two fields.
pub data Step {
  kind: Kind,
  cell: Cell,
  may_be_null: Bool = false,
  slot: Size = 0,
  area: Area = Area {},
}

// Each step has its argument's name at the same position in `names`.
pub data Plan<Op: Plain, Name: Plain> {
  op: Op,
  names: List<Name> = [],
  steps: List<Step> = [],
  byte_count: Size = registers_size,
  slot_count: Size = 0,
}

pub fn Plan.scratch_size(self) -> Int { @byte_count + @slot_count * slot_size }

type Planner<Op: Plain, Name: Plain + Equal> { plan: Plan<Op, Name>, max_scratch: Size }

pub fn plan_call<Op: Plain, Name: Plain + Equal>(
  call: Call<Op, Name>,
  max_scratch: Size,
) -> Plan<Op, Name> fails Mistake<Name> {
  var planner = Planner<Op, Name> { plan: Plan { op: call.op }, max_scratch }
  for argument in call.arguments {
    planner.add(argument) catch problem {
      fail Mistake<Name> { call: call.number, argument: argument.name, problem }
    }
  }

  planner.plan
}

fn Planner.add(edit self, argument: Argument<Name>) fails Problem {
  if @plan.names.has(argument.name) { fail :name_used_twice }

  cell = Cell { offset: argument.place.offset, width: argument.place.width }
  var step = Step { kind: argument.kind, cell, may_be_null: argument.may_be_null }
  match argument.kind {
    :number(rule) => {
      if rule.has_empty_range() { fail :empty_range }
      if argument.may_be_null { fail :not_a_pointer }
    }
    :string(max_length) => step.area = @reserve_area(max_length + 1)
    :string_list(max_size) => step.area = @reserve_area(max_size)
  }

  if argument.kind is not :number(_) { step.slot = @reserve_slot() }
  @plan.names.push(argument.name)
  @plan.steps.push(step)
}

fn Planner.reserve_area(edit self, size: Int) -> Area fails Problem {
  @check_room(size)
  area = Area { offset: @plan.byte_count, size }
  @plan.byte_count += size
  area
}

fn Planner.reserve_slot(edit self) -> Size fails Problem {
  @check_room(slot_size)
  @plan.slot_count += 1
  @plan.slot_count - 1
}

fn Planner.check_room(self, size: Int) fails Problem {
  if size > @max_scratch - @plan.scratch_size() { fail :scratch_too_small }
}
