// Whatever a table lets a program leave out, a program that does leave it out isn't refused. In
// these tables any earlier number may be a pointer's size, wherever it is.

import callgate { Gate, Options, Table }
import random { Rng }
import callgate/arguments {
  Argument, Call, Place, Versions, buffer, buffer_list, field, register, stream, stream_list,
  string, structure_list, unsigned, versioned,
}
import callgate/memory { AddressSpace }
import callgate/registers { x86_64 }
import ./rig { words }

// A `grown` structure has its size in its first field, and a `sized` one has it in another number.
type Shape = number | string | buffer | buffer_list | stream | stream_list | sized | list | grown

// Each part is one word. A structure's or an item's first word is its size, and its parts follow.
data Part {
  name: Int,
  shape: Shape,
  length: Int,
  may_be_null: Bool,
  fields: List<Part>,
  old_fields: Size,  // How many of its fields a `grown` structure began with.
}

// Every number that a program supplies is this, so it suits any pointer as a size or a count.
const amount = 2
const zeros = 0x1000

fn size_with(fields: Size) -> Size { (fields + 1) * 8 }

data Author { rng: Rng, names: Int = 0, numbers: List<Int> = [] }

fn Author.parts(edit self, depth: Int) -> List<Part> {
  List.filled_by(1 + @rng.below(3), _ => @part(depth))
}

fn Author.part(edit self, depth: Int) -> Part {
  @names += 1
  name = @names
  length = @rng.choice(@numbers) else 0
  shape: Shape = if depth < 3 and @rng.chance(0.3) {
    if @numbers.is_empty() or @rng.chance(0.8) { :grown } else { :list }
  } else if @numbers.is_empty() or @rng.chance(0.3) {
    :number
  } else {
    Shape.all[@rng.between(Int(Shape.string), Int(Shape.sized))]
  }

  if shape == :number { @numbers.push(name) }
  fields = if shape is :grown | :list { @parts(depth + 1) } else { [] }
  may_be_null = shape != :number and @rng.chance(0.5)
  Part { name, shape, length, may_be_null, old_fields: @rng.below(fields.size + 1), fields }
}

fn describe(part: Part, place: Place) -> Argument<Int> {
  (name, length, size) = (part.name, part.length, size_with(part.fields.size))
  fields = List.filled_by(part.fields.size, at => describe(part.fields[at], field(size_with(at))))
  argument = match part.shape {
    :number => unsigned(name, place)
    :string => string(name, place, amount)
    :buffer => buffer(name, place, :input, length, amount)
    :buffer_list => buffer_list(name, place, :output, length, amount, amount)
    :stream => stream(name, place, :output, length)
    :stream_list => stream_list(name, place, :input, length, amount)
    :sized => versioned(name, place, :input, :argument(length), Versions { oldest: 1, current: 8 })
    :list => structure_list(name, place, :input, length, amount, size, fields)
    :grown => {
      versions = Versions { oldest: size_with(part.old_fields), current: size }
      versioned(name, place, :both, :first_field(8), versions, fields)
    }
  }

  if part.may_be_null { argument.or_null() } else { argument }
}

// `nulled` has the names of the parts that are inside a structure that it passed null for.
data Program { rng: Rng, space: AddressSpace, next: Int = 0x2000, nulled: Set<Int> = Set() }

// Returns a part's word, having put what it points to in memory.
fn Program.word(edit self, part: Part) -> u64 {
  match part.shape {
    :number => amount
    // As for `accept`, a program that passes null for a size passes null for its structure too.
    :sized if part.may_be_null and @nulled.has(part.length) => 0
    :grown if part.may_be_null and @rng.chance(0.3) => {
      @note_nulled(part.fields)
      0
    }
    :grown if @rng.chance(0.5) => @place(part.fields[..part.old_fields], copies: 1)
    :grown => @place(part.fields, copies: 1)
    :list => @place(part.fields, copies: amount)
    else => zeros
  }
}

fn Program.note_nulled(edit self, parts: [Part]) {
  for part in parts {
    @nulled.add(part.name)
    @note_nulled(part.fields)
  }
}

fn Program.place(edit self, parts: [Part], copies: Int) -> u64 {
  record = words([u64(size_with(parts.size))]) + words(parts.map(part => @word(part)))
  address = @next
  for _ in 0..copies {
    @space.poke(@next, record)
    @next += record.size
  }

  u64(address)
}

// Returns false if the table was refused, and so no call was made.
fn make_calls(seed: u64) -> Bool {
  var author = Author { rng: random.new(seed) }
  parts = author.parts(depth: 0)
  arguments = List.filled_by(parts.size, at => describe(parts[at], register(at)))
  table = Table.new([Call { number: 1, op: 1, arguments }], Options {
    max_scratch: 1 << 16,
  }) catch _ {
    return false
  }

  var gate = Gate.new(table)
  for _ in 0..8 {
    var program = Program { rng: random.new(author.rng.next()), space: AddressSpace.new() }
    program.space.map(zeros, 0x2000)
    var saved = x86_64.registers(1, parts.map(part => program.word(part)))
    expect gate.dispatch(edit saved, edit program.space, (edit _, edit _) => 0) == :done(0)
  }

  true
}

test "a program may pass any structure's oldest version, or null where that's allowed" (seed: u64) {
  expect make_calls(seed) succeeds
}

test "it may on a fixed sample too, in which most tables are accepted" {
  expect List.filled_by(2000, seed => make_calls(u64(seed))).count(is_accepted => is_accepted)
    > 1000
}
