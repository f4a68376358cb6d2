// Tables that no careful author would write, with fields that overlap, sizes from anywhere, and
// limits that are zero or huge. The plain version can't follow these, so a gate is compared with a
// new one.

import callgate { Gate, Options, Request, Table }
import random { Rng }
import callgate/arguments {
  Argument, Call, Case, Direction, Fallback, SizeSource, Versions, Width, buffer, buffer_list,
  choice, field, register, stream, stream_list, string, string_list, structure, structure_list,
  unsigned, versioned,
}
import callgate/memory { AddressSpace }
import callgate/outcome { Outcome }
import callgate/registers { x86_64 }
import ./rig { words }

type Shape = number | string | strings | buffer | stream | structure | list

// What a handler needs to know of an argument. Its name is its position among its call's uses.
data Use { shape: Shape, direction: Direction, list: Size?, is_in_case: Bool }

data Author { rng: Rng, makes_choices: Bool, uses: List<Use> = [], open_cases: Int = 0 }

fn Author.limit(edit self) -> Size {
  if @rng.chance(0.04) { (1 << @rng.between(20, 56)) - @rng.below(9) } else { 4 * @rng.below(8) }
}

fn Author.width(edit self) -> Width { 1 << @rng.below(4) }

fn Author.arguments(edit self, depth: Int, list: Size?) -> List<Argument<Int>> {
  List.filled_by(@rng.below(4 - depth), _ => @argument(depth, list))
}

fn Author.argument(edit self, depth: Int, list: Size?) -> Argument<Int> {
  name = @uses.size
  numbers = List.filled_by(name, at => at).filter(at => @uses[at].shape == :number)
  length = @rng.choice(numbers) else 0
  if @makes_choices and name > 0 and @open_cases < 2 and @rng.chance(0.3) {
    return @choice(length, depth, list)
  }

  shape = if name == 0 { Shape.number } else { Shape.all[@rng.below(Shape.all.size)] }
  way = Direction.all[@rng.below(3)]
  @uses.push(Use { shape, direction: way, list, is_in_case: @open_cases > 0 })

  width = if shape == :number { @width() } else { max(@width(), 2) }
  place = if depth == 0 { register(@rng.below(6), width) } else { field(@limit() / 2, width) }
  (limit, count, is_plain) = (@limit(), @limit() / 4, @rng.chance(0.5))
  argument = match shape {
    :number => return unsigned(name, place)
    :string => string(name, place, limit)
    :strings => string_list(name, place, limit)
    :buffer if is_plain => buffer(name, place, way, length, limit)
    :buffer => buffer_list(name, place, way, length, count, limit)
    :stream if is_plain => stream(name, place, way, length)
    :stream => stream_list(name, place, way, length, count)
    :structure if is_plain => structure(name, place, way, limit, @arguments(depth + 1, list))
    :structure => {
      source = [SizeSource<Int>.argument(length), :first_field(@width())][@rng.below(2)]
      versions = Versions { oldest: count, current: limit, largest: max(limit, @limit()) }
      versioned(name, place, way, source, versions, @arguments(depth + 1, list))
    }
    :list => structure_list(name, place, way, length, count, limit, @arguments(depth + 1, name))
  }

  if @rng.chance(0.4) { argument.or_null() } else { argument }
}

fn Author.choice(edit self, selector: Int, depth: Int, list: Size?) -> Argument<Int> {
  @open_cases += 1
  var case = Case { values: [0, 1], arguments: @arguments(depth, list) }
  if @rng.chance(0.2) { case.counts = @rng.below(@uses.size + 1) }
  if @rng.chance(0.1) { case.least_size = @limit() }
  fallback = Fallback { arguments: @arguments(depth, list) }
  @open_cases -= 1
  choice(selector, [case], fallback)
}

// Most words are small numbers or good pointers. The page at 0x2000 is missing.
fn any_word(edit rng: Rng) -> u64 {
  u64([0, rng.below(4), rng.below(32), 0x1f00 + 8 * rng.below(32)][rng.below(4)])
}

// Uses an argument in every way that its kind allows, and returns all that it learns.
fn look(
  edit request: Request<Int, Int>,
  edit space: AddressSpace,
  name: Int,
  use: Use,
  item: Size,
) -> List<u8> {
  var seen = if use.shape == :number {
    words([request.uint(name, item)])
  } else {
    words([u64(request.size(name, item)), u64(request.is_null(name, item))])
  }

  way = use.direction
  match use.shape {
    :number => {}
    :string => seen.extend(request.bytes(name, item))
    :strings => for bytes in request.strings(name, item) { seen.append(bytes + [0]) }
    :buffer => {
      if way.is_read { seen.extend(request.bytes(name, item)) }
      if way.is_written {
        seen.push(u8(request.put(name, "result", item)))
        seen.push(u8(request.put_at(name, 9, "after a gap", item)))
      }
    }
    :stream if way.is_written => seen.push(u8(request.write(name, edit space, "result", item)))
    :stream => {
      var block = [u8(0); 6]
      seen.push(u8(request.read(name, edit space, edit block, item)))
      seen.extend(block)
    }
    :structure => seen.append(look_at_record(edit request, name, way, item))
    :list => for at in 0..min(request.count(name), 8) {
      seen.append(look_at_record(edit request, name, way, at))
    }
  }

  seen
}

fn look_at_record(
  edit request: Request<Int, Int>,
  name: Int,
  way: Direction,
  item: Size,
) -> List<u8> {
  seen = copy request.bytes(name, item)
  if way.is_written and not seen.is_empty() { request.edit_bytes(name, item)[0] = 0x5a }
  seen
}

data Trace { outcome: Outcome<Int>, seen: List<List<u8>>, memory: List<u8> }

fn make_call(edit gate: Gate<Int, Int>, uses: [Use], seed: u64) -> Trace {
  var rng = random.new(seed), space = AddressSpace.new(), seen = List<List<u8>>()
  space.map(0x1000, 1)
  space.poke(0x1f00, words(List.filled_by(32, _ => any_word(edit rng))))
  var saved = x86_64.registers(1, List.filled_by(6, _ => any_word(edit rng)))
  outcome = gate.dispatch(edit saved, edit space, (edit request, edit user) => {
    for name, use in uses {
      if use.is_in_case and not request.has(use.list else name) { continue }
      for item in 0..(if use.list is some(list) { request.count(list) } else { 1 }) {
        if use.is_in_case and not request.has(name, item) { continue }
        seen.push(look(edit request, edit user, name, use, item))
      }
    }

    0
  })

  Trace { outcome, seen, memory: space.peek(0x1f00, 0x100) }
}

// Returns how many calls reached their handler.
fn try_table(seed: u64, makes_choices: Bool = false) -> Int {
  var author = Author { rng: random.new(seed), makes_choices }
  arguments = author.arguments(depth: 0, list: none)
  counts = if seed % 2 == 0 { author.uses.find_where(use => use.shape == :list) } else { none }
  call = Call { number: 1, op: 1, arguments, counts }

  // With no limit on its scratch area, a table's sums get as large as they can.
  _ = Table.new([call], Options { max_scratch: 1 << 56 }) catch _ { return 0 }
  table = Table.new([call]) catch _ { return 0 }

  var used = Gate.new(table), handled = 0
  for _ in 0..16 {
    var fresh = Gate.new(table)
    program = author.rng.next()
    traced = make_call(edit used, author.uses, program)
    expect traced == make_call(edit fresh, author.uses, program)
    if traced.outcome is not :refused(_) and author.uses.size > 2 { handled += 1 }
  }

  handled
}

test "no table panics, and no call depends on an earlier one" (seed: u64) {
  expect try_table(seed) succeeds
}

test "a used gate agrees with a new one on a fixed sample of tables, with many calls handled" {
  expect List.filled_by(2000, seed => try_table(u64(seed))).sum() > 1000
}

test "no table with choices panics, and no call depends on an earlier one" (seed: u64) {
  expect try_table(seed, makes_choices: true) succeeds
}

test "a used gate agrees with a new one on a fixed sample of tables with choices" {
  set_time_limit(120s)
  expect List.filled_by(4000, seed => try_table(u64(seed), makes_choices: true)).sum() > 1000
}
