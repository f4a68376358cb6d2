// How a call ended, and what the program is told.

pub module

// Why an argument was refused, and Linux's error number for that.
pub table Reason  | error_number: Int {
  out_of_range    | 22  // EINVAL
  unknown_flags   | 22
  bad_address     | 14  // EFAULT
  string_too_long | 36  // ENAMETOOLONG
  too_large       | 7   // E2BIG
}

const no_such_call_error = 38

pub data Refusal<Name: Plain> { argument: Name, reason: Reason }

pub type Outcome<Name: Plain> =
  | done(Int)  // The handler returned this.
  | unknown_call
  | refused(Refusal<Name>)  // The handler didn't run.

// Returns what goes in the program's result register. As in Linux, an error is negative.
pub fn Outcome.return_value(self) -> Int {
  match self {
    :done(value) => value
    :unknown_call => -no_such_call_error
    :refused(refusal) => -refusal.reason.error_number
  }
}
