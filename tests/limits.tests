import callgate { Options, Request, Table }
import sim
import tasks
import callgate/arguments {
  Argument, Call, field, register, signed, stream_list, string, structure, structure_list, unsigned,
}
import callgate/mistakes { Mistake }
import ./rig { Name, Op, Rig, problem_with }

fn row(number: u64, arguments: List<Argument<Name>>) -> Call<Op, Name> {
  Call { number, op: :only, arguments }
}

test "a table is accepted exactly if its scratch area is within the limit" {
  calls = [
    row(1, [string(:path, register(0), 999)]),
    row(2, [unsigned(:count, register(1)), stream_list(:data, register(0), :input, :count, 10)]),
  ]

  // That's the registers, the string, ten spans and one slot.
  size = 48 + 1000 + 10 * 16 + 72
  expect Table.new(calls, Options { max_scratch: size }).scratch_size() == size
  expect Table.new(calls, Options { max_scratch: size - 1 }) fails Mistake {
    call: 2,
    problem: :scratch_too_small,
    ..,
  }
}

test "limits that overflow are too large, like any others" {
  list = structure_list(Name.items, register(0), :input, :count, 1 << 56, 1 << 56)
  expect problem_with([unsigned(:count, register(1)), list]) == :scratch_too_small
}

type Slip =
  | no_slip
  | unknown_name
  | wrong_sign
  | stale_field
  | stale_item
  | item_outside_list
  | set_an_input
  | value_too_wide

test "a handler's slip panics, and doesn't read what an earlier call left" {
  slip = each(Slip.all)
  sim.allow_panics(1)
  report = tasks.isolated(() => {
    var rig = Rig([
      unsigned(:count, register(1)),
      structure_list(:items, register(0), :both, :count, 3, 4, [signed(:fd, field(0, 4))]),
      structure(:header, register(0), :input, 4, [signed(:mode, field(0, 4))]),
    ])

    _ = rig.call([0x1000, 3], (edit _, edit _) => 0)
    _ = rig.call([0x1000, 1], (edit request, edit _) => {
      match slip {
        :no_slip => request.set(:fd, request.int(:mode))
        :unknown_name => _ = request.int(:offset)
        :wrong_sign => _ = request.uint(:fd)
        :stale_field => _ = request.int(:fd, item: 1)
        :stale_item => _ = request.bytes(:items, item: 1)
        :item_outside_list => _ = request.int(:mode, item: 1)
        :set_an_input => request.set(:mode, 1)
        :value_too_wide => request.set(:fd, 1 << 31)
      }

      0
    })

    "it returned"
  }) catch _ {
    "it panicked"
  }

  expect report == if slip == :no_slip { "it returned" } else { "it panicked" }
}
