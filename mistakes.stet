// What can be wrong with a table. These are the kernel author's mistakes, and not a program's.

pub module

pub table Problem        | explanation: Str {
  number_used_twice      | "another call has this number"
  name_used_twice        | "another argument of this call has this name"
  empty_range            | "its lowest value is above its highest"
  not_a_pointer          | "only a pointer can be null"
  no_such_length         | "its size or count isn't an earlier number from the program"
  length_may_be_negative | "its size or count is allowed to be negative"
  not_countable          | "a result can't count this kind of argument, or one that's inside a list"
  stream_both_ways       | "a stream is either an input or an output"
  misplaced              | "a call's arguments go in registers, and a structure's in fields"
  outside_structure      | "the field doesn't fit in its structure"
  pointer_in_output      | "a structure that's only an output has no pointers to follow"
  refuses_zero           | "the program may leave this field out, so it has to accept zero"
  split_from_length      | "an old or a null structure would leave out only it, or only its size"
  bad_versions           | "a structure needs: size field <= oldest <= current <= largest"
  list_in_list           | "a list of structures can't be inside another"
  length_in_other_list   | "its size or count is in a list that it isn't part of"
  scratch_too_small      | "the call could need more scratch space than max_scratch allows"
  no_such_selector       | "a choice's selector has to be an earlier number from the program"
  selector_in_other_list | "this selector is in a list that its choice isn't part of"
  no_case                | "a choice needs a case, and each case but the fallback needs a value"
  value_used_twice       | "its choice has a value twice"
  impossible_value       | "its choice has a value that its width, its check or the mask rules out"
  mask_on_signed         | "a signed selector can't have a mask"
  bad_error_number       | "a choice's error number has to be from 1 to 4095"
  no_case_for_zero       | "the program may leave this selector out, so a case has to take zero"
  bad_least_size         | "a least size goes in a versioned structure, and is at most its largest"
  not_for_an_item        | "a case inside a list can't give an operation, or say what's counted"
  op_of_other_call       | "a case's operation is in the case_ops of another call"
  cut_pointer            | "its structure's oldest size, or a case's least size, ends inside it"
}

pub data Mistake<Name: Plain> { call: u64, argument: Name?, problem: Problem }

Mistake<Name: Plain + Shown> is Shown {
  fn text(self) -> Text {
    argument = if @argument is some(name) { ", argument {name}" } else { "" }
    "call {@call}{argument}: {@problem.explanation}"
  }
}
