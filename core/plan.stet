// Turns a call's description into a flat list of steps, and gives everything that the call can
// need a fixed place in the scratch area. Whatever is wrong with a description is found here.

part plan_terms

import ../arguments { Argument, Call, Case, CaseOp, Versions }
import ../mistakes { Problem }
import ./choices { Choice, Chooser, Condition, are_exclusive, are_met, are_rivals, diverge, meets }
import ./kinds { Kind, Selection }
import ./layout {
  Area, Cell, Counted, Enclosure, Footprint, Step, are_opened, conditions_fit_in, have_marks,
  is_laid_out, registers_size,
}
import ./listed_ops { find_op }
import ./numbers { NumberRule }
import ./omissions { is_split_from_length, may_be_left_out, problem_in_versions, refuses_omission }
import ./selectors { Selector, tabulate }
import ../skipping { Items, can_skip, lists_results, step_after }

// Each step has its argument's name at the same position in `names`. A choice's step is followed by
// its cases, each of which begins with a step of its own. Those have the name that a refusal gives.
pub type Plan<Op: Plain, Name: Plain + Equal> {
  pub readonly op: Op,
  pub readonly names: List<Name> = [],
  pub readonly steps: List<Step> = [],
  pub readonly choices: List<Choice> = [],
  pub readonly results: List<Size> = [],  // The steps that have a result or open a case.
  pub readonly counted: Counted? = none,
  pub readonly footprint: Footprint = Footprint {},

  // What replaces `op` and `counted`, by the step that opens the case.
  pub readonly op_by_case: Map<Size, Op> = Map(),
  pub readonly counted_by_case: Map<Size, Counted> = Map(),
}
  claim @names.size == @steps.size
  claim every position, step in @steps {
    every earlier in 0..position {
      not step.is_argument()
        or @names[earlier] != @names[position]
        or are_exclusive(@steps[earlier].conditions, step.conditions)
    }
  }
  claim is_laid_out(@steps, @footprint.bytes, @footprint.spans, @footprint.slots, @footprint.picks)
  claim have_marks(@steps, @footprint.marks)
  claim every step in @steps {
    every condition in step.conditions { condition.case < @steps.size }
  }
  claim every position, step in @steps { step.has_length_before(position) }
  claim can_skip(@steps, @choices)
  claim lists_results(@steps, @results)
  claim if @choices.is_empty() {
    every step in @steps { step.conditions.is_empty() }
  }
  claim if @counted is some(counted) { @can_count(counted, []) }
  claim every case, counted in @counted_by_case {
    case < @steps.size and @can_count(counted, @steps[case].conditions)
  }

// Returns the operation of a call that made these picks.
pub inline fn Plan.op_for(self, picks: [Size]) -> Op {
  if not @op_by_case.is_empty() and @last_chosen(@op_by_case, picks) is some(case) {
    @op_by_case[case]
  } else {
    @op
  }
}

// Returns what the result counts, in a call that made these picks.
pub inline fn Plan.counted_for(self, picks: [Size]) -> Counted? {
  claim never panics
  claim terminates
  claim if result is some(counted) {
    counted.suits(@steps, @results) and meets(picks, @steps[counted.position].conditions, 0)
  }

  if not @counted_by_case.is_empty() and @last_chosen(@counted_by_case, picks) is some(case) {
    @counted_by_case[case]
  } else {
    @counted
  }
}

// Returns the last of these cases that was chosen.
fn Plan.last_chosen<Op: Plain, Name: Plain + Equal, T>(
  self,
  cases: Map<Size, T>,
  picks: [Size],
) -> Size? {
  claim never panics
  claim terminates
  claim if result is some(case) { cases.has(case) and @opens_chosen_case(case, picks) }
  claim every case, _ in cases {
    case <= (result else -1) or not @opens_chosen_case(case, picks)
  }

  var last: Size? = none, position: Size = 0
  while position < @steps.size {
    decreases @steps.size - position
    invariant position <= @steps.size

    // No chosen case has been passed since `last`, because a jump only skips unchosen ones.
    invariant every case, _ in cases {
      not ((last else -1) < case < position and @opens_chosen_case(case, picks))
    }

    step = @steps[position]
    if step.kind is :case(_) and are_met(step.conditions, picks, 0) and cases.has(position) {
      last = position
    }

    position = step_after(@steps, @choices, picks, position, Items {})
  }

  last
}

// Returns the position of the argument that has this name, in the cases that an item chose.
pub inline fn Plan.find(self, name: Name, picks: [Size], item: Size) -> Size? {
  claim result == @position_of(name, picks, item)

  if @choices.is_empty() { @names.find(name) } else { @find_chosen(name, picks, item) }
}

fn Plan.find_chosen(self, name: Name, picks: [Size], item: Size) -> Size? {
  claim never panics
  claim result == @position_of(name, picks, item)

  var position: Size = 0
  while position < @steps.size {
    decreases @steps.size - position
    invariant every earlier in 0..position { not @is_named(earlier, name, picks, item) }

    step = @steps[position]
    if @names[position] == name and step.is_argument() and are_met(step.conditions, picks, item) {
      return position
    }

    position = step_after(@steps, @choices, picks, position, Items { start: item })
  }

  none
}

// Returns the position of the argument that a name means to a description inside these cases.
fn Plan.find_visible(self, name: Name, conditions: [Condition]) -> Size? {
  claim if result is some(at) {
    at < @steps.size and @names[at] == name and @steps[at].conditions.is_prefix_of(conditions)
  }

  for position, step in @steps {
    if @names[position] == name
        and conditions.first_items(step.conditions.size) == step.conditions {
      return position
    }
  }

  none
}

type Planner<Op: Plain, Name: Plain + Equal> {
  plan: Plan<Op, Name>,
  case_ops: List<CaseOp<Op>>,  // The call's, in which each case's operation is looked up.
  max_scratch: Size,
  used: Footprint = Footprint {},  // The scratch space that the next step has to keep clear of.

  // The name of what each case counts, by the step that opens it. That may be a later argument, so
  // it's only looked up at the end.
  counted_name_by_case: Map<Size, Name> = Map(),
}

// What's wrong with one of a call's arguments. `Table.new` adds the call's number.
pub data Flaw<Name: Plain> { argument: Name, problem: Problem }

pub fn plan_call<Op: Plain, Name: Plain + Equal>(
  call: Call<Op, Name>,
  max_scratch: Size,
) -> Plan<Op, Name> fails Flaw<Name> {
  // No argument is left out or changed, at any depth.
  claim if succeeds {
    identical(result.op, call.op)
      and result.has_steps_for(call.arguments, holder: none, conditions: [])
  }

  // The counted argument is the one that the call names.
  claim if succeeds and call.counts is some(name) {
    result.counted is some(counted) and result.names.get(counted.position) == name
  }

  claim if succeeds and call.counts is none { result.counted is none }

  var planner = Planner<Op, Name> {
    plan: Plan { op: call.op },
    case_ops: call.case_ops,
    max_scratch,
  }

  planner.add_all(call.arguments, holder: none, conditions: [])
  var plan = take planner.plan
  plan.check_versions()

  spec complete = plan
  if call.counts is some(name) { plan.counted = plan.counted_named(name, conditions: []) }

  spec counting = plan
  for case, name in planner.counted_name_by_case {
    invariant identical(plan, Plan { ..counting, counted_by_case: plan.counted_by_case })

    plan.counted_by_case[case] = plan.counted_named(name, plan.steps[case].conditions)
  }

  proof steps_are_kept(complete, plan, call.arguments, holder: none, conditions: [])
  plan
}

fn Plan.check_versions(self) fails Flaw<Name> {
  claim never panics

  (position, problem) = problem_in_versions(@steps) else return
  fail Flaw { argument: @names[position], problem }
}

// A structure's fields come straight after it, so they're checked in its copy.
fn Planner.add_all(edit self, arguments: [Argument<Name>], holder: Size?, conditions: [Condition])
    fails Flaw<Name> {
  proved require @is_at(holder, conditions) and @has_opened(conditions)
  claim if succeeds {
    @is_at(holder, conditions) and @has_grown(old self, holder, conditions)
  }

  claim if succeeds {
    @plan.has_only_choices_from(old @plan.choices.size, old @plan.steps.size)
  }

  claim if succeeds { @plan.has_steps_for(arguments, holder, conditions) }

  for at, argument in arguments {
    invariant @is_at(holder, conditions) and @has_grown(old self, holder, conditions)
    invariant @plan.has_steps_for(arguments[..at], holder, conditions)

    spec before = @plan
    if argument.kind is :choice(selection) {
      @add_choice(argument, selection, holder, conditions)
    } else {
      position = @plan.steps.size
      @add(argument, holder, conditions) catch problem {
        fail Flaw { argument: argument.name, problem }
      }

      @add_all(argument.fields, holder: position, conditions)
      prove @plan.has_step_for(argument, position, holder, conditions)
    }

    proof steps_are_kept(before, @plan, arguments[..at], holder, conditions)
  }
}

fn Planner.add_choice(
  edit self,
  choice: Argument<Name>,
  selection: Selection,
  holder: Size?,
  conditions: [Condition],
) fails Flaw<Name> {
  proved require @is_at(holder, conditions)
    and @has_opened(conditions)
    and choice.kind is :choice(_)
  claim if succeeds {
    @is_at(holder, conditions) and @has_grown(old self, holder, conditions)
  }

  claim if succeeds {
    @plan.has_step_for(choice, old @plan.steps.size, holder, conditions)
  }

  claim if succeeds {
    @plan.has_only_choices_from(old @plan.choices.size, old @plan.steps.size)
  }

  claim if succeeds {
    @plan.has_cases_for(choice.cases, old @plan.steps.size, holder)
  }

  position = @plan.steps.size
  (chooser, selector) = @open_choice(choice, holder, conditions) catch problem {
    fail Flaw { argument: choice.name, problem }
  }

  // Outside a list only one case is chosen, so they all begin at the same place.
  before_cases = @used
  var starts = List<Size>(), after_cases = @used
  spec opened = self
  for at, case in choice.cases {
    invariant starts.size == at and @is_at_next_case(opened, after_cases)

    spec before = @plan
    if not chooser.is_per_item { @used = before_cases }
    starts.push(@plan.steps.size)
    inside = conditions + [Condition { chooser, case: @plan.steps.size }]
    prove every other in 0..=position {
      if are_rivals(@plan.steps[other].conditions, conditions) {
        are_rivals(@plan.steps[other].conditions, inside)
      }
    }

    prove chooser.is_per_item or every other in position + 1..@plan.steps.size {
      are_rivals(@plan.steps[other].conditions, inside)
    }

    @add_case(case, choice.name, holder, inside)
    prove @plan.steps[before.steps.size].list == @plan.steps[position].list
    proof cases_are_kept(before, @plan, choice.cases[..at], position, holder)
    after_cases = after_cases.union(@used)
  }

  spec complete = @plan
  table = tabulate(selection, selector, choice.cases, starts, end: @plan.steps.size) catch problem {
    fail Flaw { argument: choice.name, problem }
  }

  @plan.close_choice(position, table)
  @used = after_cases
  proof cases_are_kept(complete, @plan, choice.cases, position, holder)
}

// Fills in the entry of the choice at this position, whose cases are the last steps so far.
fn Plan.close_choice(edit self, position: Size, take choice: Choice) {
  proved require are_cases_of(@steps, position) and choice.end == @steps.size
  proved require @is_first_of_its_choice(position)
  claim identical(self, Plan { ..old self, choices: @choices })
  claim @choices.size == old @choices.size
  claim every earlier in 0..@steps[position].chooser.choice {
    identical(@choices[earlier], (old @choices)[earlier])
  }

  @choices[@steps[position].chooser.choice] = choice
}

// The last of the conditions is this case's own.
fn Planner.add_case(
  edit self,
  case: Case<Name>,
  selector: Name,
  holder: Size?,
  conditions: [Condition],
) fails Flaw<Name> {
  spec start = old @plan.steps.size

  proved require @is_at(holder, conditions) and not conditions.is_empty()
  proved require every condition in conditions { condition.case <= @plan.steps.size }
  claim if succeeds {
    @is_at(holder, conditions) and @has_grown(old self, holder, conditions)
  }

  claim if succeeds {
    @plan.opens(case, start, holder, conditions)
      and @plan.has_steps_for(case.arguments, holder, conditions)
  }

  claim if succeeds {
    @plan.has_only_choices_from(old @plan.choices.size, start + 1)
  }

  @open_case(case, selector, holder, conditions) catch problem {
    fail Flaw { argument: selector, problem }
  }

  @add_all(case.arguments, holder, conditions)
}

// Adds the step that picks a case. Its entry in `choices` stays empty until its cases are laid out.
fn Planner.open_choice(
  edit self,
  choice: Argument<Name>,
  holder: Size?,
  conditions: [Condition],
) -> (Chooser, Selector) fails Problem {
  proved require @is_at(holder, conditions)
    and @has_opened(conditions)
    and choice.kind is :choice(_)
  claim if succeeds {
    @is_at(holder, conditions) and @has_added_one(old self, holder, conditions)
  }

  claim if succeeds {
    @plan.has_step_for(choice, old @plan.steps.size, holder, conditions)
  }

  claim if succeeds {
    @plan.steps[old @plan.steps.size].chooser == result.0
      and @plan.is_first_of_its_choice(old @plan.steps.size)
      and result.0.choice == old @plan.choices.size
      and @plan.choices.size == old @plan.choices.size + 1
  }

  if choice.may_be_null { fail :not_a_pointer }
  var step = @bare_step(choice.kind, holder, conditions)
  (at, rule) = @earlier_number(choice.name, conditions) else fail :no_such_selector
  number = @plan.steps[at]
  if number.list is not none and number.list != step.list { fail :selector_in_other_list }
  selector = Selector {
    rule,
    width: number.cell.width,
    may_be_left_out: may_be_left_out(@plan.steps, number, conditions),
  }

  pick = @used.picks
  chooser = Chooser { choice: @plan.choices.size, pick, is_per_item: step.list is not none }
  @grow_to(Footprint { ..@used, picks: grown(pick, 1, step.copies()) })
  (step.selector, step.chooser) = (number.cell, chooser)
  @plan.choices.push(Choice {})
  @push(choice.name, step)
  (chooser, selector)
}

fn Planner.open_case(
  edit self,
  case: Case<Name>,
  selector: Name,
  holder: Size?,
  conditions: [Condition],
) fails Problem {
  proved require @is_at(holder, conditions) and not conditions.is_empty()
  proved require every condition in conditions { condition.case <= @plan.steps.size }
  claim if succeeds {
    @is_at(holder, conditions) and @has_added_one(old self, holder, conditions)
  }

  claim if succeeds { @plan.opens(case, old @plan.steps.size, holder, conditions) }

  var step = @bare_step(:case(case.least_size), holder, conditions), name = selector
  step.chooser = conditions[conditions.size - 1].chooser
  if case.least_size is some(least) {
    position = holder else fail :bad_least_size
    :structure(_, :argument | :leading(_), versions) =
      @plan.steps[position].kind else fail :bad_least_size
    if least > versions.largest { fail :bad_least_size }
    (name, step.slot) = (@plan.names[position], @plan.steps[position].slot)
  }

  if step.list is not none and (case.op is not none or case.counts is not none) {
    fail :not_for_an_item
  }

  if case.counts is some(counted) { @counted_name_by_case[@plan.steps.size] = counted }
  if case.op is some(listed) {
    @plan.op_by_case[@plan.steps.size] = find_op(listed, @case_ops) else fail :op_of_other_call
  }

  @push(name, step)
}

// Returns a step that has no place of its own among its holder's fields.
fn Planner.bare_step(self, kind: Kind, holder: Size?, conditions: [Condition]) -> Step {
  list = if holder is some(position) { @plan.steps[position].list_for_fields() } else { none }
  Step { kind, cell: Cell {}, holder, list, conditions }
}

fn Planner.add(edit self, argument: Argument<Name>, holder: Size?, conditions: [Condition])
    fails Problem {
  proved require @is_at(holder, conditions)
    and @has_opened(conditions)
    and argument.kind is not :choice(_)
  claim if succeeds {
    @is_at(old @plan.steps.size, conditions) and @has_added_one(old self, holder, conditions)
  }

  claim if succeeds {
    @plan.has_step_for(argument, old @plan.steps.size, holder, conditions)
      and @plan.steps[old @plan.steps.size].is_argument()
  }

  for position, name in @plan.names {
    if name == argument.name and not diverge(@plan.steps[position].conditions, conditions) {
      fail :name_used_twice
    }
  }

  var step = @step_for(argument, holder, conditions)
  check_kind(step)
  @make_room(edit step)
  @push(argument.name, step)
}

fn Planner.push(edit self, name: Name, take step: Step) {
  proved require @plan.can_take(name, step)
  claim @plan.names == old @plan.names + [name]
    and @plan.extends(old @plan)
    and @plan.steps.size == old @plan.steps.size + 1
  claim @plan.steps[old @plan.steps.size]
    == Step { ..old step, results_before: old @plan.results.size }

  step.results_before = @plan.results.size
  if step.kind.has_result() or step.kind is :case(_) { @plan.results.push(@plan.steps.size) }
  @plan.names.push(name)
  @plan.steps.push(step)
}

// Finds an argument's words. The step has no parts of the scratch area yet.
fn Planner.step_for(self, argument: Argument<Name>, holder: Size?, conditions: [Condition]) -> Step
    fails Problem {
  proved require @is_at(holder, conditions) and @has_opened(conditions)
  claim if succeeds { result.has_holder_in(@plan.steps, @plan.steps.size) }
  claim if succeeds { result.has_length_before(@plan.steps.size) }
  claim if succeeds { result.reads_within(@used.bytes, @used.slots) }

  if argument.place.is_register != (holder is none) { fail :misplaced }
  var step = Step {
    kind: argument.kind,
    cell: Cell { offset: argument.place.offset, width: argument.place.width },
    holder,
    list: none,
    conditions,
    may_be_null: argument.may_be_null,
  }

  if holder is some(position) {
    outer = @plan.steps[position]
    check_field(argument, outer)
    if refuses_omission(@plan.steps, argument, position, conditions) { fail :refuses_zero }
    step.cell.offset = Size.of(outer.bytes.offset + step.cell.offset) else fail :scratch_too_small
    step.list = outer.list_for_fields()
    if step.list is not none { step.cell.stride = outer.bytes.size }
  }

  if argument.length is some(name) {
    at = @find_length(name, step)
    length = @plan.steps[at]
    if is_split_from_length(@plan.steps, step, length) { fail :split_from_length }
    (step.length, step.length_step) = (length.cell, at)
  }

  step
}

// Refuses a description that makes no sense for its kind of argument.
fn check_kind(step: Step) fails Problem {
  match step.kind {
    :number(rule) if rule.has_empty_range() => fail :empty_range
    :number(_) if step.may_be_null => fail :not_a_pointer
    :stream(_, :both) => fail :stream_both_ways
    :structure(_, sizing, Versions { oldest, current, largest }) => {
      if not (sizing.leading_size() <= oldest <= current <= largest) { fail :bad_versions }
    }
    :structure_list(_, _, _) if step.list is not none => fail :list_in_list
    else => {}
  }
}

// Gives a step its parts of the scratch area. It only fails if that would be too large.
fn Planner.make_room(edit self, edit step: Step) fails Problem {
  match step.kind {
    :number(_) | :choice(_) | :case(_) => {}
    :string(max_length) => @reserve(edit step, bytes: max_length + 1)
    :string_list(max_size) => @reserve(edit step, bytes: max_size)
    :buffer(pieces, _, max_size) => @reserve(edit step, bytes: max_size, spans: pieces.max_count())
    :stream(pieces, _) => @reserve(edit step, spans: pieces.max_count())
    :structure(_, _, versions) => @reserve(edit step, bytes: versions.current, spans: 1)
    :structure_list(_, max_count, item_size) => {
      bytes = max_count.checked_mul(item_size) else fail :scratch_too_small
      @reserve(edit step, bytes, spans: 1)
      step.bytes.size = item_size
    }
  }
}

fn check_field<Name: Plain>(field: Argument<Name>, holder: Step) fails Problem {
  place = field.place
  if place.offset + place.width > holder.bytes.size { fail :outside_structure }
  if holder.kind.is_only_output() and field.kind is not :number(_) { fail :pointer_in_output }
}

// Returns the position of the number that gives a pointer's size or count.
fn Planner.find_length(self, name: Name, pointer: Step) -> Size fails Problem {
  (at, rule) = @earlier_number(name, pointer.conditions) else fail :no_such_length
  list = @plan.steps[at].list
  if list is not none and list != pointer.list { fail :length_in_other_list }
  if rule is :signed(low, _) and low < 0 { fail :length_may_be_negative }
  at
}

// A size, a count or a selector has to be checked before it's used, so it's an earlier argument.
// Returns its position and its rule.
fn Planner.earlier_number(self, name: Name, conditions: [Condition]) -> (Size, NumberRule)? {
  at = try @plan.find_visible(name, conditions)
  step = @plan.steps[at]
  :number(rule) = step.kind else return none
  if step.holder is some(position) and @plan.steps[position].kind.is_only_output() { return none }
  (at, rule)
}

// Gives a pointer its slot and its parts of the other two lists, for each item that it may be in.
fn Planner.reserve(edit self, edit step: Step, bytes: Int = 0, spans: Size = 0) fails Problem {
  before = @used
  end = grown(before.bytes, bytes, step.copies())
  after = Footprint {
    ..before,
    bytes: end,
    spans: grown(before.spans, spans, step.copies()),
    slots: grown(before.slots, 1, step.copies()),
    marks: if step.kind.has_marks() { end } else { before.marks },
  }

  @grow_to(after)
  step.slot = before.slots
  step.bytes = Area { offset: before.bytes, size: bytes }
  step.spans = Area { offset: before.spans, size: spans }
}

fn Planner.grow_to(edit self, footprint: Footprint) fails Problem {
  if footprint.size() > @max_scratch { fail :scratch_too_small }
  @used = footprint
  @plan.footprint = @plan.footprint.union(footprint)
}

fn grown(total: Size, size: Int, copies: Size) -> Size fails Problem {
  if Size.of(size) is none { fail :scratch_too_small }
  Size.of(i128(total) + i128(size) * copies) else fail :scratch_too_small
}

// Returns the position of the argument that this name means inside these cases, if a result can
// count it.
fn Plan.find_countable(self, name: Name, conditions: [Condition]) -> Size? {
  position = try @find_visible(name, conditions)
  step = @steps[position]
  is_countable =
    step.kind is :buffer(_, :output | :both, _) | :stream(_, _) | :structure_list(_, _, _)
  if is_countable and step.list is none { position } else { none }
}

fn Plan.counted_named(self, name: Name, conditions: [Condition]) -> Counted fails Flaw<Name> {
  position = @find_countable(name, conditions)
    else fail Flaw { argument: name, problem: :not_countable }
  step = @steps[position]
  last = @results.find_last_where(other => @is_in_list(other, step))
    else return Counted { position, first_result: 0, end_of_results: 0 }
  first_result = @results[..last].find_where(other => @is_in_list(other, step)) else last
  Counted { position, first_result, end_of_results: last + 1 }
}

// A list in another case may have the same slot, so that alone doesn't say.
fn Plan.is_in_list(self, position: Size, list: Step) -> Bool {
  @steps[position].is_inside(list) and not diverge(@steps[position].conditions, list.conditions)
}
