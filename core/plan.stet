// Turns a call's description into a flat list of steps, and gives everything that the call can
// need a fixed place in the scratch area. Whatever is wrong with a description is found here.

import ../arguments { Argument, Call, Case, Versions }
import ../mistakes { Mistake, Problem }
import ./choices { Choice, Chooser, Condition, are_met, diverge, meets }
import ./kinds { Kind, Selection }
import ./layout { Area, Cell, Enclosure, Footprint, Step, have_marks, is_laid_out, least_size }
import ./numbers { NumberRule }
import ./omissions { is_split_from_length }
import ./selectors { Selector, tabulate }
import ./skipping { Items, step_after }

// Each step has its argument's name at the same position in `names`. A choice's step is followed by
// its cases, each of which begins with a step of its own. Those have the name that a refusal gives.
pub type Plan<Op: Plain, Name: Plain + Equal> {
  pub readonly op: Op,
  pub readonly names: List<Name> = [],
  pub readonly steps: List<Step> = [],
  pub readonly choices: List<Choice> = [],
  pub readonly results: List<Size> = [],  // The steps that have a result or open a case.
  pub readonly counted: Counted? = none,
  pub readonly footprint: Footprint = Footprint {},

  // What replaces `op` and `counted`, by the step that opens the case.
  pub readonly case_ops: Map<Size, Op> = Map(),
  pub readonly case_counts: Map<Size, Counted> = Map(),
}
  claim @names.size == @steps.size
  claim every position, step in @steps {
    every earlier in 0..position {
      not step.is_argument()
        or @names[earlier] != @names[position]
        or diverge(@steps[earlier].conditions, step.conditions)
    }
  }
  claim is_laid_out(@steps, @footprint.bytes, @footprint.spans, @footprint.slots)
  claim have_marks(@steps, @footprint.marks)
  claim every position in @results { position < @steps.size }
  claim every position, step in @steps { not step.kind.has_result() or @results.has(position) }

// The step whose bytes or items a call's result counts. If it's a list, what its items point to is
// among `results[first_result..end_of_results]`.
pub data Counted { position: Size, first_result: Size, end_of_results: Size }

// Returns the operation of a call that made these picks.
pub inline fn Plan.op_for(self, picks: [Size]) -> Op {
  if @case_ops.is_empty() { @op } else { @last_given(@case_ops, picks) else @op }
}

// Returns what the result counts, in a call that made these picks.
pub inline fn Plan.counted_for(self, picks: [Size]) -> Counted? {
  if @case_counts.is_empty() { @counted } else { @last_given(@case_counts, picks) else @counted }
}

// Returns what's given by the last chosen case that gives anything.
fn Plan.last_given<Op: Plain, Name: Plain + Equal, T: Plain>(
  self,
  given: Map<Size, T>,
  picks: [Size],
) -> T? {
  var last: T? = none, position: Size = 0
  while position < @steps.size {
    step = @steps[position]
    if step.kind is :case(_) and are_met(step.conditions, picks, 0) {
      last = given.get(position) else last
    }

    position = step_after(@steps, @choices, picks, position, Items {})
  }

  last
}

// Returns the position of the argument that has this name, in the cases that an item chose.
pub inline fn Plan.find(self, name: Name, picks: [Size], item: Size) -> Size? {
  claim result == @position_of(name, picks, item)

  if @choices.is_empty() { @names.find(name) } else { @find_chosen(name, picks, item) }
}

fn Plan.find_chosen(self, name: Name, picks: [Size], item: Size) -> Size? {
  var position: Size = 0
  while position < @steps.size {
    step = @steps[position]
    if @names[position] == name and step.is_argument() and are_met(step.conditions, picks, item) {
      return position
    }

    position = step_after(@steps, @choices, picks, position, Items { start: item })
  }

  none
}

pub spec fn Plan.position_of(self, name: Name, picks: [Size], item: Int) -> Int? {
  range_list(0, @steps.size).find_where(position => @is_named(position, name, picks, item))
}

spec fn Plan.is_named(self, position: Int, name: Name, picks: [Size], item: Int) -> Bool {
  @names.get(position) == name
    and @steps.get(position) is some(step)
    and step.is_argument()
    and meets(picks, step.conditions, item)
}

// Returns the position of the argument that a name means to a description inside these cases.
fn Plan.find_visible(self, name: Name, conditions: [Condition]) -> Size? {
  for position, step in @steps {
    if @names[position] == name
        and conditions.first_items(step.conditions.size) == step.conditions {
      return position
    }
  }

  none
}

// Looking up each argument's name finds a step that says what its description does, and so does
// looking up each of its fields.
pub spec fn Plan.has_steps_for(self, arguments: [Argument<Name>], holder: Int?) -> Bool {
  every argument in arguments {
    argument.kind is :choice(_)
      or (@names.find(argument.name) is some(position)
        and @has_step_for(argument, position, holder)
        and @has_steps_for(argument.fields, position))
  }
}

spec fn Plan.has_step_for(self, argument: Argument<Name>, position: Int, holder: Int?) -> Bool {
  step = @steps.get(position) else return false
  if holder is some(outer) and not (0 <= outer < position) { return false }
  start = if holder is some(outer) { @steps[outer].bytes.offset } else { 0 }
  if argument.length is some(name) {
    source = @names.find(name) else return false
    if source >= position or step.length != @steps[source].cell { return false }
  }

  step.kind == argument.kind
    and step.may_be_null == argument.may_be_null
    and step.holder == holder
    and step.cell.offset == start + argument.place.offset
    and step.cell.width == argument.place.width
}

spec fn Plan.extends(self, earlier: Plan<Op, Name>) -> Bool {
  earlier.names.is_prefix_of(@names) and earlier.steps.is_prefix_of(@steps)
}

proof fn steps_are_kept<Op: Plain, Name: Plain + Equal>(
  earlier: Plan<Op, Name>,
  later: Plan<Op, Name>,
  arguments: [Argument<Name>],
  holder: Int?,
) {
  require later.extends(earlier) and earlier.has_steps_for(arguments, holder)
  claim later.has_steps_for(arguments, holder)

  prove every argument in arguments {
    later.names.find(argument.name) is some(position)
      and later.has_step_for(argument, position, holder)
      and later.has_steps_for(argument.fields, position)
  } by {
    if earlier.names.find(argument.name) is some(at) {
      steps_are_kept(earlier, later, argument.fields, at)
    }
  }
}

type Planner<Op: Plain, Name: Plain + Equal> {
  plan: Plan<Op, Name>,
  case_ops: List<Op>,
  max_scratch: Size,
  used: Footprint = Footprint {},  // The scratch space that the next step has to keep clear of.

  // What each case counts. That may be a later argument, so it's only looked up at the end.
  case_counts: Map<Size, Name> = Map(),
}

pub fn plan_call<Op: Plain, Name: Plain + Equal>(
  call: Call<Op, Name>,
  max_scratch: Size,
) -> Plan<Op, Name> fails Mistake<Name> {
  // No argument is left out or changed, at any depth.
  claim if succeeds {
    identical(result.op, call.op) and result.has_steps_for(call.arguments, holder: none)
  }

  // The counted argument is the one that the call names.
  claim if succeeds and call.counts is some(name) {
    result.counted is some(counted) and result.names.get(counted.position) == name
  }

  claim if succeeds and call.counts is none { result.counted is none }

  var planner = Planner<Op, Name> {
    plan: Plan { op: call.op },
    case_ops: call.case_ops,
    max_scratch,
  }

  planner.add_all(call.arguments, holder: none, conditions: []) catch flaw {
    fail Mistake<Name> { call: call.number, argument: flaw.argument, problem: flaw.problem }
  }

  var plan = take planner.plan
  spec complete = plan
  if call.counts is some(name) {
    plan.counted = plan.find_counted(name, conditions: [])
      else fail Mistake<Name> { call: call.number, argument: name, problem: :not_countable }
  }

  for case, name in planner.case_counts {
    plan.case_counts[case] = plan.find_counted(name, plan.steps[case].conditions)
      else fail Mistake<Name> { call: call.number, argument: name, problem: :not_countable }
  }

  proof steps_are_kept(complete, plan, call.arguments, holder: none)
  plan
}

data Flaw<Name: Plain> { argument: Name, problem: Problem }

// A structure's fields come straight after it, so they're checked in its copy.
fn Planner.add_all(edit self, arguments: [Argument<Name>], holder: Size?, conditions: [Condition])
    fails Flaw<Name> {
  proved require (holder else -1) < @plan.steps.size
  claim @plan.extends(old @plan)
  claim if succeeds and conditions.is_empty() { @plan.has_steps_for(arguments, holder) }

  for at, argument in arguments {
    spec before = @plan
    if argument.kind is :choice(selection) {
      @add_choice(argument, selection, holder, conditions)
    } else {
      position = @plan.steps.size
      @add(argument, holder, conditions) catch problem {
        fail Flaw { argument: argument.name, problem }
      }

      @add_all(argument.fields, holder: position, conditions)
    }

    proof steps_are_kept(before, @plan, arguments[..at], holder)
  }
}

fn Planner.add_choice(
  edit self,
  choice: Argument<Name>,
  selection: Selection,
  holder: Size?,
  conditions: [Condition],
) fails Flaw<Name> {
  (chooser, selector) = @open_choice(choice, holder, conditions) catch problem {
    fail Flaw { argument: choice.name, problem }
  }

  // Outside a list only one case is chosen, so they all begin at the same place.
  before_cases = @used
  var starts = List<Size>(), after_cases = @used
  for case in choice.cases {
    if not chooser.is_per_item { @used = before_cases }
    start = @plan.steps.size
    inside = conditions + [Condition { chooser, case: start }]
    @open_case(case, choice.name, holder, inside) catch problem {
      fail Flaw { argument: choice.name, problem }
    }

    @add_all(case.arguments, holder, inside)
    starts.push(start)
    after_cases = after_cases.union(@used)
  }

  @used = after_cases
  @plan.choices[chooser.choice] = tabulate(
    selection,
    selector,
    choice.cases,
    starts,
    end: @plan.steps.size,
  ) catch problem {
    fail Flaw { argument: choice.name, problem }
  }
}

// Adds the step that picks a case. Its entry in `choices` stays empty until its cases are laid out.
fn Planner.open_choice(
  edit self,
  choice: Argument<Name>,
  holder: Size?,
  conditions: [Condition],
) -> (Chooser, Selector) fails Problem {
  if choice.may_be_null { fail :not_a_pointer }
  var step = @bare_step(choice.kind, holder, conditions)
  (number, rule) = @earlier_number(choice.name, conditions) else fail :no_such_selector
  if number.list is not none and number.list != step.list { fail :selector_in_other_list }
  may_be_left_out = number.holder is some(outer)
    and number.cell.offset - @plan.steps[outer].bytes.offset >= @supplied_size(outer, conditions)

  pick = @used.picks
  chooser = Chooser { choice: @plan.choices.size, pick, is_per_item: step.list is not none }
  @grow_to(Footprint { ..@used, picks: grown(pick, 1, step.copies()) })
  (step.length, step.chooser) = (number.cell, chooser)
  @plan.choices.push(Choice {})
  @push(choice.name, step)
  (chooser, Selector { rule, width: number.cell.width, may_be_left_out })
}

fn Planner.open_case(
  edit self,
  case: Case<Name>,
  selector: Name,
  holder: Size?,
  conditions: [Condition],
) fails Problem {
  var step = @bare_step(:case(case.least_size), holder, conditions), name = selector
  step.chooser = conditions[conditions.size - 1].chooser
  if case.least_size is some(least) {
    position = holder else fail :bad_least_size
    :structure(_, :argument | :leading(_), versions) =
      @plan.steps[position].kind else fail :bad_least_size
    if least > versions.largest { fail :bad_least_size }
    (name, step.slot) = (@plan.names[position], @plan.steps[position].slot)
  }

  if step.list is not none and (case.op is not none or case.counts is not none) {
    fail :not_for_an_item
  }

  if case.counts is some(counted) { @case_counts[@plan.steps.size] = counted }
  if case.op is some(listed) {
    @plan.case_ops[@plan.steps.size] = @case_ops.get(listed.position) else fail :op_of_other_call
  }

  @push(name, step)
}

// Returns a step that has no place of its own among its holder's fields.
fn Planner.bare_step(self, kind: Kind, holder: Size?, conditions: [Condition]) -> Step {
  list = if holder is some(position) { @plan.steps[position].list_for_fields() } else { none }
  Step { kind, cell: Cell {}, holder, list, conditions }
}

fn Planner.add(edit self, argument: Argument<Name>, holder: Size?, conditions: [Condition])
    fails Problem {
  proved require (holder else -1) < @plan.steps.size
  claim @plan.extends(old @plan)
  claim if succeeds and conditions.is_empty() {
    @plan.names.find(argument.name) == old @plan.steps.size
      and @plan.has_step_for(argument, old @plan.steps.size, holder)
  }

  for position, name in @plan.names {
    if name == argument.name and not diverge(@plan.steps[position].conditions, conditions) {
      fail :name_used_twice
    }
  }

  var step = @step_for(argument, holder, conditions)
  @make_room(edit step)
  @push(argument.name, step)
}

fn Planner.push(edit self, name: Name, take step: Step) {
  step.results_before = @plan.results.size
  if step.kind.has_result() or step.kind is :case(_) { @plan.results.push(@plan.steps.size) }
  @plan.names.push(name)
  @plan.steps.push(step)
}

// Finds an argument's words. The step has no parts of the scratch area yet.
fn Planner.step_for(self, argument: Argument<Name>, holder: Size?, conditions: [Condition]) -> Step
    fails Problem {
  proved require (holder else -1) < @plan.steps.size
  claim if succeeds { result.has_holder_in(@plan.steps, @plan.steps.size) }
  claim if succeeds { result.reads_within(@used.bytes, @used.slots) }

  if argument.place.is_register != (holder is none) { fail :misplaced }
  var step = Step {
    kind: argument.kind,
    cell: Cell { offset: argument.place.offset, width: argument.place.width },
    holder,
    list: none,
    conditions,
    may_be_null: argument.may_be_null,
  }

  if holder is some(position) {
    outer = @plan.steps[position]
    check_field(argument, outer, supplied: @supplied_size(position, conditions))
    step.cell.offset = Size.of(outer.bytes.offset + step.cell.offset) else fail :scratch_too_small
    step.list = outer.list_for_fields()
    if step.list is not none { step.cell.stride = outer.bytes.size }
  }

  if argument.length is some(name) {
    length = @length_step(name, step)
    if is_split_from_length(@plan.steps, step, length) { fail :split_from_length }
    step.length = length.cell
  }

  step
}

fn Planner.make_room(edit self, edit step: Step) fails Problem {
  match step.kind {
    :number(rule) => {
      if rule.has_empty_range() { fail :empty_range }
      if step.may_be_null { fail :not_a_pointer }
    }
    :choice(_) | :case(_) => {}
    :string(max_length) => @reserve(edit step, bytes: max_length + 1)
    :string_list(max_size) => @reserve(edit step, bytes: max_size)
    :buffer(pieces, _, max_size) => @reserve(edit step, bytes: max_size, spans: pieces.max_count())
    :stream(_, :both) => fail :stream_both_ways
    :stream(pieces, _) => @reserve(edit step, spans: pieces.max_count())
    :structure(_, sizing, Versions { oldest, current, largest }) => {
      if not (sizing.leading_size() <= oldest <= current <= largest) { fail :bad_versions }
      @reserve(edit step, bytes: current, spans: 1)
    }
    :structure_list(_, max_count, item_size) => {
      if step.list is not none { fail :list_in_list }
      bytes = max_count.checked_mul(item_size) else fail :scratch_too_small
      @reserve(edit step, bytes, spans: 1)
      step.bytes.size = item_size
    }
  }
}

fn check_field<Name: Plain>(field: Argument<Name>, holder: Step, supplied: Size) fails Problem {
  place = field.place
  if place.offset + place.width > holder.bytes.size { fail :outside_structure }
  if holder.kind.is_only_output() and field.kind is not :number(_) { fail :pointer_in_output }
  if place.offset >= supplied and not accepts_zero(field) { fail :refuses_zero }
}

// Returns how many of a structure's bytes every program supplies, if it chooses these cases. The
// rest may be left as zeros.
fn Planner.supplied_size(self, position: Size, conditions: [Condition]) -> Size {
  holder = @plan.steps[position]
  match holder.kind {
    :structure(:input | :both, _, versions) if not holder.may_be_null =>
      least_size(@plan.steps, position, versions.oldest, conditions)
    :structure_list(:input | :both, _, item_size) => item_size
    else => 0
  }
}

fn accepts_zero<Name: Plain>(field: Argument<Name>) -> Bool {
  match field.kind {
    :number(rule) => rule.objection(0, field.place.width) is none
    // One that's empty may be null. `is_split_from_length` sees that it will be empty.
    :buffer(_, _, _) | :stream(_, _) | :structure_list(_, _, _) => true
    :string(_) | :string_list(_) | :structure(_, _, _) => field.may_be_null
    :choice(_) | :case(_) => true
  }
}

fn Planner.length_step(self, name: Name, pointer: Step) -> Step fails Problem {
  (step, rule) = @earlier_number(name, pointer.conditions) else fail :no_such_length
  if step.list is not none and step.list != pointer.list { fail :length_in_other_list }
  if rule is :signed(low, _) and low < 0 { fail :length_may_be_negative }
  step
}

// A size, a count or a selector has to be checked before it's used, so it's an earlier argument.
fn Planner.earlier_number(self, name: Name, conditions: [Condition]) -> (Step, NumberRule)? {
  step = @plan.steps[try @plan.find_visible(name, conditions)]
  :number(rule) = step.kind else return none
  if step.holder is some(position) and @plan.steps[position].kind.is_only_output() { return none }
  (step, rule)
}

// Gives a pointer its slot and its parts of the other two lists, for each item that it may be in.
fn Planner.reserve(edit self, edit step: Step, bytes: Int = 0, spans: Size = 0) fails Problem {
  before = @used
  end = grown(before.bytes, bytes, step.copies())
  after = Footprint {
    ..before,
    bytes: end,
    spans: grown(before.spans, spans, step.copies()),
    slots: grown(before.slots, 1, step.copies()),
    marks: if step.kind.has_marks() { end } else { before.marks },
  }

  @grow_to(after)
  step.slot = before.slots
  step.bytes = Area { offset: before.bytes, size: bytes }
  step.spans = Area { offset: before.spans, size: spans }
}

fn Planner.grow_to(edit self, footprint: Footprint) fails Problem {
  if footprint.size() > @max_scratch { fail :scratch_too_small }
  @used = footprint
  @plan.footprint = @plan.footprint.union(footprint)
}

fn grown(total: Size, size: Int, copies: Size) -> Size fails Problem {
  if Size.of(size) is none { fail :scratch_too_small }
  Size.of(i128(total) + i128(size) * copies) else fail :scratch_too_small
}

// Returns none unless a result can count the argument that this name means inside these cases.
fn Plan.find_counted(self, name: Name, conditions: [Condition]) -> Counted? {
  position = try @find_visible(name, conditions)
  step = @steps[position]
  is_countable =
    step.kind is :buffer(_, :output | :both, _) | :stream(_, _) | :structure_list(_, _, _)
  if not is_countable or step.list is not none { return none }

  last = @results.find_last_where(other => @is_in_list(other, step))
    else return Counted { position, first_result: 0, end_of_results: 0 }
  first_result = @results[..last].find_where(other => @is_in_list(other, step)) else last
  Counted { position, first_result, end_of_results: last + 1 }
}

// A list in another case may have the same slot, so that alone doesn't say.
fn Plan.is_in_list(self, position: Size, list: Step) -> Bool {
  @steps[position].is_inside(list) and not diverge(@steps[position].conditions, list.conditions)
}
