// Turns a call's description into a flat list of steps, and gives everything that the call can
// need a fixed place in the scratch area. Whatever is wrong with a description is found here.

import ../arguments { Argument, Call, Width }
import ../mistakes { Mistake, Problem }
import ../registers { argument_registers }
import ./kinds { Kind }

// The scratch area begins with a copy of the argument registers.
pub const registers_size = argument_registers * 8

// Where a number or a pointer is in the scratch area.
pub data Cell { offset: Size, width: Width }

// How to fetch one argument.
pub data Step { kind: Kind, cell: Cell }

// Each step has its argument's name at the same position in `names`.
pub data Plan<Op: Plain, Name: Plain> {
  op: Op,
  names: List<Name> = [],
  steps: List<Step> = [],
  byte_count: Size = registers_size,
}

pub fn plan_call<Op: Plain, Name: Plain + Equal>(call: Call<Op, Name>) -> Plan<Op, Name> {
  var plan = Plan<Op, Name> { op: call.op }
  for argument in call.arguments {
    plan.add(argument) catch problem {
      fail Mistake<Name> { call: call.number, argument: argument.name, problem }
    }
  }

  plan
}

fn Plan.add<Op: Plain, Name: Plain + Equal>(edit self, argument: Argument<Name>) fails Problem {
  if @names.has(argument.name) { fail :name_used_twice }
  if argument.kind is :number(rule) and rule.has_empty_range() { fail :empty_range }

  @names.push(argument.name)
  cell = Cell { offset: argument.place.offset, width: argument.place.width }
  @steps.push(Step { kind: argument.kind, cell })
}
