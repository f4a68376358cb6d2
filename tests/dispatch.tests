import callgate { Gate, Options, Table }
import callgate/arguments { Call, buffer, register, signed, unsigned }
import callgate/memory { AddressSpace }
import callgate/mistakes { Mistake }
import callgate/outcome { Outcome, Reason, Refusal }
import callgate/registers { arm64, riscv64, x86_64 }
import ./rig { Name, Op, Rig }

fn two_calls(options: Options = Options {}) -> Gate<Op, Name> {
  calls: List<Call<Op, Name>> = [
    Call { number: 3, op: :only, arguments: [signed(:fd, register(0), 0, 9)] },
    Call { number: 0x200_0004, op: :other },
  ]

  Gate.new(Table.new(calls, options))
}

test "a call's number picks its row, and its result register gets the outcome" {
  (number, fd, expected) = each(
    (u64(3), u64(9), 100),
    (3, 10, -22),
    (0x200_0004, 10, 101),
    (4, 0, -38),
    ((1 << 32) + 3, 0, -38),
  )

  var gate = two_calls(), space = AddressSpace.new(), saved = x86_64.registers(number, [fd])
  _ = gate.dispatch(edit saved, edit space, (edit request, edit _) => 100 + Int(request.op()))
  expect Int.wrap(saved[0]) == expected
}

test "each convention reads Linux's registers, and changes only the result" {
  (convention, number_at, arguments_at, result_at) = each(
    (x86_64, 0, [7, 6, 2, 10, 8, 9], 0),
    (arm64, 8, [0, 1, 2, 3, 4, 5], 0),
    (riscv64, 17, [10, 11, 12, 13, 14, 15], 10),
  )

  position = each(0..6)
  call = Call<Op, Name> { number: 77, op: :only, arguments: [signed(:fd, register(position))] }
  var gate = Gate.new(Table.new([call], Options { convention })), space = AddressSpace.new()
  var saved = List.filled_by(32, at => u64(1000 + at))
  saved[number_at] = 77

  var expected = copy saved
  expected[result_at] = u64(2000 + arguments_at[position])
  _ = gate.dispatch(edit saved, edit space, (edit request, edit _) => request.int(:fd) + 1000)
  expect saved == expected
}

data Interrupted {}

test "a handler's failure leaves the registers as they were, so the call can be restarted" {
  var gate = two_calls(), space = AddressSpace.new(), saved = x86_64.registers(3, [1])
  expect gate.dispatch(
    edit saved,
    edit space,
    (edit _, edit _) => fail Interrupted {},
  ) fails Interrupted {}
  expect saved == x86_64.registers(3, [1])
}

test "what a failed handler put isn't copied back, by its own call or the next" {
  var rig = Rig([unsigned(:size, register(1)), buffer(:data, register(0), :output, :size, 8)])
  var saved = x86_64.registers(1, [0x1000, 8])
  expect rig.gate.dispatch(edit saved, edit rig.space, (edit request, edit _) => {
    _ = request.put(:data, "a secret")
    fail Interrupted {}
  }) fails Interrupted {}

  expect rig.call([0x1000, 8], (edit _, edit _) => 0) == :done(0)
  expect rig.space.peek(0x1000, 8) == List.filled(8, u8(0))
}

fn refusal_value(reason: Reason) -> Int {
  Outcome<Name>.refused(Refusal { argument: :fd, reason }).return_value()
}

test refusal_value {
  :out_of_range    => -22
  :unknown_flags   => -22
  :too_many        => -22
  :too_small       => -22
  :bad_address     => -14
  :string_too_long => -36
  :too_large       => -7
  :unknown_bytes   => -7
}

test "two calls can't have one number" {
  call = Call<Op, Name> { number: 3, op: :only }
  expect Table.new([call, call]) fails Mistake { call: 3, problem: :number_used_twice, .. }
}

test "a mistake says where it is" {
  mistake = Mistake<Name> { call: 3, argument: :fd, problem: :empty_range }
  expect "{mistake}" == "call 3, argument fd: its lowest value is above its highest"
}
