// What a handler sees of a call.

part of callgate

// A call whose arguments have all been copied and checked. Asking for a name that the call doesn't
// have, or for the wrong kind of value, is a bug in the handler, and panics.
pub unique type Request<Op: Plain, Name: Plain + Equal> {
  table: Frozen<Contents<Op, Name>>,
  call: Size,  // Its position among the table's plans.
  scratch: Scratch,
}

pub fn Request.op(self) -> Op { @table.plans[@call].op }

// Returns a `signed` argument.
pub fn Request.int(self, name: Name) -> Int {
  step = @step(name)
  if step.kind is not :number(:signed(_, _)) { panic("this argument isn't a signed number") }
  sign_extend(@scratch.word(step.cell), step.cell.width)
}

// Returns an `unsigned` or a `flags` argument.
pub fn Request.uint(self, name: Name) -> u64 {
  step = @step(name)
  if step.kind is not :number(:unsigned(_, _) | :flags(_)) {
    panic("this argument isn't an unsigned number or flags")
  }

  @scratch.word(step.cell)
}

fn Request.step(self, name: Name) -> read Step {
  plan = @table.plans[@call]
  plan.steps[plan.names.find(name) else panic("this call has no argument of that name")]
}
