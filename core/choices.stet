// How a selector picks a case, and which arguments a call then has. A case is known by the position
// of the step that opens it.

import ../outcome { ErrorNumber, Reason }

// Which case takes each value of a selector.
pub data Choice {
  mask: u64 = u64.max_value(),
  cases: Map<u64, Size> = Map(),
  fallback: Size? = none,
  error_number: ErrorNumber = Reason.unknown_case.error_number,
  end: Size = 0,  // The position of the first step after its cases.
}

pub fn Choice.case_for(self, word: u64) -> Size? { @cases.get(word & @mask) else @fallback }

// A choice's position among its call's choices, and where in the scratch area's picks it records
// the case that was chosen. Inside a list of structures that's the first item's, and the others
// follow.
pub data Chooser { choice: Size = 0, pick: Size = 0, is_per_item: Bool = false }

pub fn Chooser.picked(self, picks: [Size], item: Size) -> Size? {
  claim result == @case_in(picks, item)

  picks.get(if @is_per_item { @pick + item } else { @pick })
}

pub spec fn Chooser.case_in(self, picks: [Size], item: Int) -> Size? {
  picks.get(if @is_per_item { @pick + item } else { @pick })
}

// An argument has one of these for each case that it's inside, the outermost first.
pub data Condition { chooser: Chooser, case: Size }

// Says whether each of these cases was chosen, by the call or by this item of its list.
pub fn are_met(conditions: [Condition], picks: [Size], item: Size) -> Bool {
  claim result == meets(picks, conditions, item)

  conditions.all(condition => condition.chooser.picked(picks, item) == condition.case)
}

pub spec fn meets(picks: [Size], conditions: [Condition], item: Int) -> Bool {
  every condition in conditions { condition.chooser.case_in(picks, item) == condition.case }
}

// Says whether these lead into different cases of one choice, so that no item meets both.
pub fn diverge(a: [Condition], b: [Condition]) -> Bool {
  claim result == are_exclusive(a, b)

  for depth, condition in a {
    other = b.get(depth) else break
    if other.chooser == condition.chooser and other.case != condition.case { return true }
  }

  false
}

pub spec fn are_exclusive(a: [Condition], b: [Condition]) -> Bool {
  any depth in 0..min(a.size, b.size) {
    a[depth].chooser == b[depth].chooser and a[depth].case != b[depth].case
  }
}

// The same, of a choice that's outside any list. So no call meets both, even in different items.
pub spec fn are_rivals(a: [Condition], b: [Condition]) -> Bool {
  any depth in 0..min(a.size, b.size) {
    a[depth].chooser == b[depth].chooser
      and a[depth].case != b[depth].case
      and not a[depth].chooser.is_per_item
  }
}

pub spec fn Chooser.end_of_picks(self, copies: Int) -> Int {
  @pick + if @is_per_item { copies } else { 1 }
}

pub spec fn are_for_whole_call(conditions: [Condition]) -> Bool {
  every condition in conditions { not condition.chooser.is_per_item }
}
