// The words in which claims describe a plan, and the planner's progress with it.

part of plan

// The argument that has this name, in the cases that an item chose.
pub spec fn Plan.position_of(self, name: Name, picks: [Size], item: Int) -> Int? {
  opaque

  claim if result is some(position) { @is_named(position, name, picks, item) }
  claim every earlier in 0..(result else @steps.size) { not @is_named(earlier, name, picks, item) }

  range_list(0, @steps.size).find_where(position => @is_named(position, name, picks, item))
}

pub spec fn Plan.is_named(self, position: Int, name: Name, picks: [Size], item: Int) -> Bool {
  0 <= position < min(@steps.size, @names.size)
    and @names[position] == name
    and @steps[position].is_argument()
    and meets(picks, @steps[position].conditions, item)
}

spec fn Plan.opens_chosen_case(self, position: Int, picks: [Size]) -> Bool {
  0 <= position < @steps.size
    and @steps[position].kind is :case(_)
    and meets(picks, @steps[position].conditions, 0)
}

// Every call that chooses these cases has the counted argument.
spec fn Plan.can_count(self, counted: Counted, conditions: [Condition]) -> Bool {
  counted.suits(@steps, @results) and @steps[counted.position].conditions.is_prefix_of(conditions)
}

// Each argument has a step that says what its description does, inside just these cases. So do its
// fields, and the arguments of each of its cases.
pub spec fn Plan.has_steps_for(
  self,
  arguments: [Argument<Name>],
  holder: Int?,
  conditions: [Condition],
) -> Bool {
  every argument in arguments {
    any position in 0..@steps.size {
      @has_step_for(argument, position, holder, conditions)
        and @has_steps_for(argument.fields, position, conditions)
        and every case in argument.cases {
          any start in 0..@steps.size {
            @has_opener_for(case, start, position)
              and @has_steps_for(case.arguments, holder, @steps[start].conditions)
          }
        }
    }
  }
}

spec fn Plan.has_step_for(
  self,
  argument: Argument<Name>,
  position: Int,
  holder: Int?,
  conditions: [Condition],
) -> Bool {
  opaque

  step = @steps.get(position) else return false
  if holder is some(outer) and not (0 <= outer < position) { return false }
  start = if holder is some(outer) { @steps[outer].bytes.offset } else { 0 }
  has_words = if step.is_argument() {
    step.cell.offset == start + argument.place.offset
      and step.cell.width == argument.place.width
      and if argument.length is some(name) {
        @takes_number(position, name, step.length)
      } else {
        true
      }
  } else {
    @takes_number(position, argument.name, step.selector)
  }

  has_words
    and @names.get(position) == argument.name
    and step.kind == argument.kind
    and step.may_be_null == argument.may_be_null
    and step.holder == holder
    and step.conditions == conditions
}

// This cell of a step's is that of an earlier one of this name, which is there whenever it is.
spec fn Plan.takes_number(self, position: Int, name: Name, cell: Cell) -> Bool {
  position < @steps.size and any source in 0..position {
    @names.get(source) == name
      and @steps[source].cell == cell
      and @steps[source].conditions.is_prefix_of(@steps[position].conditions)
  }
}

spec fn Plan.has_cases_for(self, cases: [Case<Name>], position: Int, holder: Int?) -> Bool {
  every case in cases {
    any start in 0..@steps.size {
      @has_opener_for(case, start, position)
        and @has_steps_for(case.arguments, holder, @steps[start].conditions)
    }
  }
}

spec fn Plan.opens(
  self,
  case: Case<Name>,
  start: Int,
  holder: Size?,
  conditions: [Condition],
) -> Bool {
  0 <= start < @steps.size
    and @steps[start].kind == :case(case.least_size)
    and @steps[start].conditions == conditions
    and @steps[start].holder == holder
    and conditions.last()?.chooser == @steps[start].chooser
    and (case.least_size is none
      or (holder is some(at) and at < start and @steps[start].slot == @steps[at].slot))
}

// The step at `start` opens this case of the choice at `position`.
spec fn Plan.has_opener_for(self, case: Case<Name>, start: Int, position: Int) -> Bool {
  opaque

  if not (0 <= position < start < @steps.size) { return false }
  (choice, opener) = (@steps[position], @steps[start])
  @opens(case, start, choice.holder, opener.conditions)
    and opener.conditions.size == choice.conditions.size + 1
    and choice.conditions.is_prefix_of(opener.conditions)
    and opener.conditions[choice.conditions.size].chooser == choice.chooser
    and opener.conditions[choice.conditions.size].case == start
}

spec fn Plan.extends(self, earlier: Plan<Op, Name>) -> Bool {
  earlier.names.is_prefix_of(@names) and earlier.steps.is_prefix_of(@steps)
}

spec fn Plan.list_in(self, holder: Int?) -> Enclosure? {
  position = holder else return none
  step = @steps.get(position) else return none
  step.list_for_fields()
}

spec fn uses_at_most(step: Step, footprint: Footprint) -> Bool {
  step.fits_in(footprint.bytes, footprint.spans, footprint.slots)
    and step.picks_fit_in(footprint.picks)
}

// What's counted hasn't been looked up yet.
spec fn Planner.is_unfinished(self) -> Bool {
  @plan.counted is none
    and @plan.counted_by_case.is_empty()
    and every case, _ in @counted_name_by_case { case < @plan.steps.size }
}

// The next step can be a field of this holder, inside these cases.
spec fn Planner.is_at(self, holder: Size?, conditions: [Condition]) -> Bool {
  @is_unfinished()
    and @used.bytes >= max(registers_size, @used.marks)
    and @plan.footprint.covers(@used)
    and (if holder is some(at) {
      at < @plan.steps.size and @plan.steps[at].conditions.is_prefix_of(conditions)
    } else {
      true
    })
    and (every condition in conditions { condition.chooser.choice < @plan.choices.size })
    and conditions_fit_in(conditions, @plan.list_in(holder), @used.picks)
    and every step in @plan.steps {
      uses_at_most(step, @used) or are_rivals(step.conditions, conditions)
    }
}

spec fn Planner.has_opened(self, conditions: [Condition]) -> Bool {
  are_opened(conditions, @plan.steps)
}

// Nothing has changed, but that steps and choices have been added inside these cases and this
// holder.
spec fn Planner.has_grown(
  self,
  earlier: Planner<Op, Name>,
  holder: Size?,
  conditions: [Condition],
) -> Bool {
  list = earlier.plan.list_in(holder)
  @plan.extends(earlier.plan)
    and identical(@plan.op, earlier.plan.op)
    and earlier.plan.choices.is_prefix_of(@plan.choices)
    and @plan.footprint.covers(earlier.plan.footprint)
    and @used.covers(earlier.used)
    and every position in earlier.plan.steps.size..@plan.steps.size {
      step = @plan.steps[position]
      conditions.is_prefix_of(step.conditions)
        and (list is none or step.list == list)
        and uses_at_most(step, @used)
    }
}

spec fn Planner.has_added_one(
  self,
  earlier: Planner<Op, Name>,
  holder: Size?,
  conditions: [Condition],
) -> Bool {
  position = earlier.plan.steps.size
  @has_grown(earlier, holder, conditions)
    and @plan.steps.size == position + 1
    and @plan.steps[position].holder == holder
    and @plan.steps[position].list == earlier.plan.list_in(holder)
    and @plan.steps[position].conditions == conditions
}

// No step from `start` on belongs to an earlier choice than this.
spec fn Plan.has_only_choices_from(self, choice: Int, start: Size) -> Bool {
  every position in start..@steps.size {
    @steps[position].is_argument() or @steps[position].chooser.choice >= choice
  }
}

spec fn Plan.is_first_of_its_choice(self, position: Size) -> Bool {
  position < @steps.size and @steps[position].kind is :choice(_) and every earlier in 0..position {
    @steps[earlier].is_argument()
      or @steps[earlier].chooser.choice < @steps[position].chooser.choice
  }
}

// The plan's claims would still hold with this as its next step.
spec fn Plan.can_take(self, name: Name, step: Step) -> Bool {
  @counted is none
    and @counted_by_case.is_empty()
    and uses_at_most(step, @footprint)
    and have_marks([step], @footprint.marks)
    and step.has_room()
    and step.has_own_picks()
    and step.has_holder_in(@steps, @steps.size)
    and step.has_length_before(@steps.size)
    and (every condition in step.conditions { condition.case <= @steps.size })
    and (step.conditions.is_empty() or not @choices.is_empty())
    and (step.is_argument() or step.chooser.choice < @choices.size)
    and (step.kind is not :case(_) or step.conditions.last()?.chooser == step.chooser)
    and every position, earlier in @steps {
      (step.comes_after(earlier) or are_rivals(earlier.conditions, step.conditions))
        and (not step.is_argument()
          or @names.get(position) != name
          or are_exclusive(earlier.conditions, step.conditions))
    }
}

// Only whole cases have been added since a choice was opened, and they use at most `after_cases`.
spec fn Planner.is_at_next_case(self, opened: Planner<Op, Name>, after_cases: Footprint) -> Bool {
  choice = opened.plan.steps.size - 1
  @is_unfinished()
    and @plan.extends(opened.plan)
    and identical(@plan.op, opened.plan.op)
    and opened.plan.choices.is_prefix_of(@plan.choices)
    and are_cases_of(@plan.steps, choice)
    and @plan.footprint.covers(after_cases)
    and after_cases.covers(opened.used)
    and after_cases.marks <= after_cases.bytes
    and (not @plan.steps[choice].chooser.is_per_item or @used == after_cases)
    and every position in choice..@plan.steps.size {
      uses_at_most(@plan.steps[position], after_cases)
    }
}

// All the steps after this choice are in its cases, which come one after another.
spec fn are_cases_of(steps: [Step], choice: Int) -> Bool {
  0 <= choice < steps.size and every position in choice + 1..steps.size {
    (step, chooser, depth) = (steps[position], steps[choice].chooser, steps[choice].conditions.size)
    steps[choice].conditions.is_prefix_of(step.conditions)
      and (steps[choice].list is none or step.list == steps[choice].list)
      and depth < step.conditions.size
      and step.conditions[depth].chooser == chooser
      and step.conditions[depth].case <= position
      and (step.is_argument()
        or step.chooser.choice > chooser.choice
        or (step.chooser == chooser
          and step.conditions.size == depth + 1
          and step.list == steps[choice].list))
      and every start in step.conditions[depth].case + 1..=position {
        steps[start].is_argument() or steps[start].chooser.choice > chooser.choice
      }
  }
}

proof fn steps_are_kept<Op: Plain, Name: Plain + Equal>(
  earlier: Plan<Op, Name>,
  later: Plan<Op, Name>,
  arguments: [Argument<Name>],
  holder: Int?,
  conditions: [Condition],
) {
  require later.extends(earlier) and earlier.has_steps_for(arguments, holder, conditions)
  claim later.has_steps_for(arguments, holder, conditions)

  prove every argument in arguments {
    every position in 0..earlier.steps.size {
      if earlier.has_step_for(argument, position, holder, conditions) {
        later.has_step_for(argument, position, holder, conditions)
      }
    }
  }

  prove every argument in arguments {
    every position in 0..earlier.steps.size {
      if earlier.has_steps_for(argument.fields, position, conditions) {
        later.has_steps_for(argument.fields, position, conditions)
      }
    }
  } by {
    steps_are_kept(earlier, later, argument.fields, position, conditions)
  }

  prove every argument in arguments {
    every case in argument.cases {
      every start in 0..earlier.steps.size {
        if earlier.has_steps_for(case.arguments, holder, earlier.steps[start].conditions) {
          (every position in 0..earlier.steps.size {
            not earlier.has_opener_for(case, start, position)
              or later.has_opener_for(case, start, position)
          }) and later.has_steps_for(case.arguments, holder, later.steps[start].conditions)
        }
      }
    }
  } by {
    steps_are_kept(earlier, later, case.arguments, holder, earlier.steps[start].conditions)
  }
}

proof fn cases_are_kept<Op: Plain, Name: Plain + Equal>(
  earlier: Plan<Op, Name>,
  later: Plan<Op, Name>,
  cases: [Case<Name>],
  position: Int,
  holder: Int?,
) {
  require later.extends(earlier) and earlier.has_cases_for(cases, position, holder)
  claim later.has_cases_for(cases, position, holder)

  prove every case in cases {
    every start in 0..earlier.steps.size {
      if earlier.has_opener_for(case, start, position)
          and earlier.has_steps_for(case.arguments, holder, earlier.steps[start].conditions) {
        later.has_opener_for(case, start, position)
          and later.has_steps_for(case.arguments, holder, later.steps[start].conditions)
      }
    }
  } by {
    steps_are_kept(earlier, later, case.arguments, holder, earlier.steps[start].conditions)
  }
}
