// Results of every kind and of several pages, on a gate whose scratch area is full of a secret. The
// plain version's calls are too small to notice a slip in a long copy.

import callgate { Gate, Options, Request, Table }
import random { Rng }
import callgate/arguments {
  Argument, Call, Direction, Versions, buffer, buffer_list, register, stream, structure_list,
  unsigned, versioned,
}
import callgate/memory { AddressSpace }
import callgate/registers { x86_64 }
import ./rig { Name, Op, words }

type Shape = buffer | buffer_list | stream | structure | list

const most = 10_000
const secret: u8 = 0xff
const untouched: u8 = 0xfe
const output_address = 0x1_0ff0

fn output_of(shape: Shape, way: Direction) -> Argument<Name> {
  versions = Versions { oldest: 0, current: most, largest: most }
  match shape {
    :buffer => buffer(:data, register(0), way, :size, most)
    :buffer_list => buffer_list(:data, register(2), way, :count, max_count: 1, max_size: most)
    :stream => stream(:data, register(0), :output, :size)
    :structure => versioned(:data, register(0), way, :argument(:size), versions)
    :list => structure_list(:data, register(0), way, :size, max_count: most, item_size: 1)
  }
}

// The gate's last call was given the secret.
fn used_gate(output: Argument<Name>, edit space: AddressSpace) -> Gate<Op, Name> {
  lengths = [unsigned(Name.size, register(1)), unsigned(Name.count, register(3))].list()
  input = buffer(Name.data, register(0), :input, :size, most)
  calls = [
    Call { number: 1, op: Op.only, arguments: lengths + [input] },
    Call { number: 2, op: Op.other, arguments: lengths + [output] },
  ]

  var gate = Gate.new(Table.new(calls, Options { max_scratch: 2 * most }))
  var saved = x86_64.registers(1, [0x1000, most])
  space.poke(0x1000, List.filled(most, secret))
  expect gate.dispatch(edit saved, edit space, (edit _, edit _) => 0) == :done(0)
  gate
}

// Adds bytes to a result that has `start` already.
fn give(
  edit request: Request<Op, Name>,
  edit space: AddressSpace,
  shape: Shape,
  start: Size,
  bytes: [u8],
) {
  match shape {
    :buffer | :buffer_list => expect request.put(:data, bytes) == bytes.size
    :stream => expect request.write(:data, edit space, bytes) == bytes.size
    :structure => request.edit_bytes(:data)[start..start + bytes.size].copy_from(bytes)
    :list => for at, byte in bytes { request.edit_bytes(:data, start + at)[0] = byte }
  }
}

fn any_size(edit rng: Rng, limit: Size) -> Size {
  if rng.chance(0.3) { limit } else { rng.below(limit + 1) }
}

test "a program gets exactly what its handler gave, however long that is" (seed: u64) {
  var rng = random.new(seed), space = AddressSpace.new()
  (shape, way) = (Shape.all[rng.below(Shape.all.size)], [Direction.output, :both][rng.below(2)])
  size = any_size(edit rng, most)
  given = List.filled_by(any_size(edit rng, size), _ => u8(1 + rng.below(200)))
  space.map(0x1000, 0x1_3000)
  var gate = used_gate(output_of(shape, way), edit space)

  space.poke(0x1000, words([output_address, u64(size)]))
  space.poke(output_address, List.filled(most + 1, untouched))
  var saved = x86_64.registers(2, [output_address, u64(size), 0x1000, 1])
  cut = any_size(edit rng, given.size)
  outcome = gate.dispatch(edit saved, edit space, (edit request, edit user) => {
    give(edit request, edit user, shape, 0, given[..cut])
    give(edit request, edit user, shape, cut, given[cut..])
    0
  })

  var expected = copy given
  if shape == :structure and way == :output { expected.grow_to(size, 0) }
  expected.grow_to(most + 1, untouched)
  expect outcome == :done(0) and space.peek(output_address, most + 1) == expected
}

test "a gap has none of the secret, however long it is" (seed: u64, is_list: Bool) {
  var rng = random.new(seed), space = AddressSpace.new()
  way = [Direction.output, :both][rng.below(2)]
  offset = any_size(edit rng, most - 1)
  space.map(0x1000, 0x1_3000)
  var gate = used_gate(output_of(if is_list { :buffer_list } else { :buffer }, way), edit space)

  space.poke(0x1000, words([output_address, most]))
  space.poke(output_address, List.filled(most + 1, untouched))
  var saved = x86_64.registers(2, [output_address, most, 0x1000, 1])
  outcome = gate.dispatch(edit saved, edit space, (edit request, edit _) => {
    request.put_at(:data, offset, "!")
  })

  var expected = List.filled(offset, if way == :output { 0 } else { untouched }) + ['!']
  expected.grow_to(most + 1, untouched)
  expect outcome == :done(1) and space.peek(output_address, most + 1) == expected
}
