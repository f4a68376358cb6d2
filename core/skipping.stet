// Goes through a call's steps in order, and jumps over the cases that weren't chosen. That only
// saves time: whoever uses a step still tests its conditions.

import ./choices { Choice, are_met }
import ./layout { Step }

// The items of a list whose cases are wanted. Outside a list there's just one.
pub data Items { start: Size = 0, count: Size = 1 }

// Returns the position of the next step that any of these items may have.
pub inline fn step_after(
  steps: [Step],
  choices: [Choice],
  picks: [Size],
  position: Size,
  items: Items,
) -> Size {
  step = steps[position]
  if step.kind is not :case(_) { return position + 1 }
  case = first_chosen(step, picks, items, position, choices[step.chooser.choice].end)
  if case > position { case } else { position + 1 }
}

// Returns the first case from `start` on that one of the items chose, or else its choice's `end`.
fn first_chosen(opener: Step, picks: [Size], items: Items, start: Size, end: Size) -> Size {
  // An item that didn't reach this choice has whatever pick an earlier call left.
  outer = opener.conditions[..opener.conditions.size - 1]
  var first = end
  for item in items.start..items.start + items.count {
    if opener.chooser.picked(picks, item) is some(case)
        and start <= case < first
        and are_met(outer, picks, item) {
      first = case
    }
  }

  first
}

// Like `step_after`, but goes from one of a plan's `results` to the next.
pub inline fn result_after(
  steps: [Step],
  choices: [Choice],
  results: [Size],
  picks: [Size],
  at: Size,
  items: Items,
) -> Size {
  if steps[results[at]].kind is not :case(_) { return at + 1 }
  steps.get(step_after(steps, choices, picks, results[at], items))?.results_before else results.size
}
