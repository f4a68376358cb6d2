// The ways in which a handler can misuse its request.

pub type Slip =
  | no_call
  | no_such_name
  | no_such_item
  | not_a_number
  | not_signed
  | not_unsigned
  | not_a_pointer
  | not_a_list
  | not_strings
  | no_bytes
  | not_an_input_stream
  | not_an_output_stream
  | not_an_output_buffer
  | not_an_output_structure
  | set_a_register
  | value_too_wide
  | negative_offset

// These panics are kept together so that a claim can rule out all others. Each has its own literal,
// since a release leaves the values out of a panic's message.
pub fn slip(kind: Slip) -> never {
  match kind {
    :no_call => panic("this request has no call")
    :no_such_name => panic("this call has no argument of that name")
    :no_such_item => panic("this call has no such item")
    :not_a_number => panic("this argument isn't a number")
    :not_signed => panic("this argument isn't a signed number")
    :not_unsigned => panic("this argument isn't an unsigned number or flags")
    :not_a_pointer => panic("this argument isn't a pointer")
    :not_a_list => panic("this argument isn't a list")
    :not_strings => panic("this argument isn't a list of strings")
    :no_bytes => panic("this argument has no bytes to read")
    :not_an_input_stream => panic("this argument isn't an input stream")
    :not_an_output_stream => panic("this argument isn't an output stream")
    :not_an_output_buffer => panic("this argument isn't an output buffer")
    :not_an_output_structure => panic("this isn't an output structure")
    :set_a_register => panic("a register can't be set")
    :value_too_wide => panic("the value doesn't fit in its field")
    :negative_offset => panic("an offset can't be negative")
  }
}
