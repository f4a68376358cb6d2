// Goes through a call's steps in order, and jumps over the cases that weren't chosen. That only
// saves time: whoever uses a step still tests its conditions.

import ./core/choices { Choice, are_for_whole_call, are_met, meets }
import ./core/layout { Step }

// The items whose cases are wanted, which are all of a list's or just one.
internal data Items { start: Size = 0, count: Size = 1 } where start == 0 or count == 1

// Returns the position of the next step that any of these items may have.
internal inline fn step_after(
  steps: [Step],
  choices: [Choice],
  picks: [Size],
  position: Size,
  items: Items,
) -> Size {
  proved require can_skip(steps, choices) and position < steps.size
  claim never panics
  claim position < result <= steps.size
  claim every skipped in position + 1..result {
    is_unwanted(steps[skipped], steps[position], picks, items)
  }

  step = steps[position]
  if step.kind is not :case(_) { return position + 1 }
  case = first_chosen(step, picks, items, position, choices[step.chooser.choice].end)
  if case > position { case } else { position + 1 }
}

// Returns the first case from `start` on that one of the items chose, or else its choice's `end`.
fn first_chosen(opener: Step, picks: [Size], items: Items, start: Size, end: Size) -> Size {
  proved require not opener.conditions.is_empty()
  claim never panics
  claim result <= end
  claim every item in items.start..items.start + items.count {
    if opener.chooser.case_in(picks, item) is some(case) and start <= case < result {
      not meets(picks, opener.conditions[..opener.conditions.size - 1], item)
    }
  }

  // An item that didn't reach this choice has whatever pick an earlier call left.
  outer = opener.conditions[..opener.conditions.size - 1]
  var first = end
  for item in items.start..items.start + items.count {
    if opener.chooser.picked(picks, item) is some(case)
        and start <= case < first
        and are_met(outer, picks, item) {
      first = case
    }
  }

  first
}

// Like `step_after`, but goes from one of a plan's `results` to the next.
internal inline fn result_after(
  steps: [Step],
  choices: [Choice],
  results: [Size],
  picks: [Size],
  at: Size,
  items: Items,
) -> Size {
  proved require can_skip(steps, choices) and lists_results(steps, results) and at < results.size
  claim never panics
  claim at < result <= results.size
  claim every skipped in at + 1..result {
    is_unwanted(steps[results[skipped]], steps[results[at]], picks, items)
  }

  if steps[results[at]].kind is not :case(_) { return at + 1 }
  steps.get(step_after(steps, choices, picks, results[at], items))?.results_before else results.size
}

// None of these items has a step that was skipped from this opener. If that's outside any list, no
// item does.
internal spec fn is_unwanted(step: Step, opener: Step, picks: [Size], items: Items) -> Bool {
  if opener.list is none {
    items.count == 0 or every item: Int { not meets(picks, step.conditions, item) }
  } else {
    step.list == opener.list and every item in items.start..items.start + items.count {
      not meets(picks, step.conditions, item)
    }
  }
}

// From the start of a case to the end of its choice, each step is in that case or a later one.
internal spec fn can_skip(steps: [Step], choices: [Choice]) -> Bool {
  (every choice in choices { choice.end <= steps.size }) and every start, opener in steps {
    (opener.is_argument() or opener.chooser.choice < choices.size)
      and if opener.kind is :case(_) {
        end = choices[opener.chooser.choice].end
        not opener.conditions.is_empty()
          and (opener.list is not none or are_for_whole_call(opener.conditions))
          and opener.conditions[opener.conditions.size - 1].chooser == opener.chooser
          and every position in start..end {
            is_in_case_between(steps[position], opener, start, position)
          }
      } else {
        true
      }
  }
}

// The step is in a case of the opener's choice, which begins at one of these positions.
spec fn is_in_case_between(step: Step, opener: Step, first: Int, last: Int) -> Bool {
  depth = opener.conditions.size - 1
  0 <= depth < step.conditions.size
    and opener.conditions[..depth].is_prefix_of(step.conditions)
    and step.conditions[depth].chooser == opener.chooser
    and (opener.list is none or step.list == opener.list)
    and first <= step.conditions[depth].case <= last
}

// `results` is in order, and has each step that has a result.
internal spec fn lists_results(steps: [Step], results: [Size]) -> Bool {
  (every at, position in results {
    position < steps.size and steps[position].results_before == at
  })
    and every position, step in steps {
      step.results_before <= results.size
        and (not step.kind.has_result() or results.get(step.results_before) == position)
        and every at, other in results { (other < position) == (at < step.results_before) }
    }
}
