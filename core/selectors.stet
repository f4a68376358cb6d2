// Checks a choice's values against its selector, and makes the table that a call looks them up in.

import ../arguments { Case, Width }
import ../mistakes { Problem }
import ../outcome { ErrorNumber }
import ./choices { Choice }
import ./kinds { Selection }
import ./numbers { NumberRule }

// What a choice needs to know of the number that it chooses by.
pub data Selector { rule: NumberRule, width: Width, may_be_left_out: Bool }

// `starts` has the position of the step that opens each case, and `end` is where the last case
// ends.
pub fn tabulate<Name: Plain>(
  selection: Selection,
  selector: Selector,
  cases: [Case<Name>],
  starts: [Size],
  end: Size,
) -> Choice fails Problem {
  require starts.size == cases.size
  claim if succeeds { result.end == end }

  if cases.is_empty() { fail :no_case }
  var choice = Choice {
    error_number: ErrorNumber.of(selection.error_number) else fail :bad_error_number,
    end,
  }

  if selection.mask is some(mask) {
    if selector.rule is :signed(_, _) { fail :mask_on_signed }
    choice.mask = mask
  }

  for at, case in cases {
    if selection.has_fallback and at == cases.size - 1 {
      choice.fallback = starts[at]
    } else if case.values.is_empty() {
      fail :no_case
    }

    for value in case.values {
      word = selector.word_for(value, selection.mask) else fail :impossible_value
      if choice.cases.has(word) { fail :value_used_twice }
      choice.cases[word] = starts[at]
    }
  }

  if selector.may_be_left_out and choice.case_for(0) is none { fail :no_case_for_zero }
  choice
}

// Returns the bits that a program passes for a value, unless it could never choose by that.
fn Selector.word_for(self, value: i128, mask: u64?) -> u64? {
  if @rule.encode(value, @width) is none { return none }
  word = u64(if value < 0 { value + (i128(1) << (8 * @width)) } else { value })
  is_possible = match mask {
    some(bits) => (word & bits) == word
    none => @rule.objection(word, @width) is none
  }

  if is_possible { word } else { none }
}
