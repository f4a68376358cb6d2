// Makes random tables, and random programs that nearly follow them.

import random { Rng }
import callgate/arguments {
  Argument, Case, Direction, Fallback, Place, SizeSource, Versions, buffer, buffer_list, choice,
  field, flags, register, signed, stream, stream_list, string, string_list, structure,
  structure_list, unsigned, versioned,
}
import callgate/memory { AddressSpace }
import ./model {
  Branch, Fork, Length, Member, Row, Selector, Shape, Sizes, Source, extent, member_size, number_in,
  record_size,
}
import ./rig { words }

// A program has the pages below `heap_end`, including page zero. The last isn't in user space.
pub const heap_end = 0x6000
pub const user_end = 0x5000

// `selectors` are those that the next choice could name.
pub data Author { rng: Rng, makes_choices: Bool, names: Int = 0, selectors: List<Selector> = [] }

// What the members that are being made are inside.
data Context {
  depth: Int,
  is_in_list: Bool,
  is_output: Bool,
  may_be_absent: Bool,
  is_versioned: Bool = false,
}

pub fn Author.call(edit self) -> Row {
  @selectors.clear()
  members =
    @members(3, Context { depth: 0, is_in_list: false, is_output: false, may_be_absent: false })
  Row { members, counts: @counted_among(members) }
}

fn Author.counted_among(edit self, members: [Member]) -> Int? {
  countable = members.filter(member => {
    member.shape is :bytes(:output | :both, _, _) | :bytes(:input, _, none) | :list(_, _)
  })

  if @rng.chance(0.7) { @rng.choice(countable)?.name } else { none }
}

// Makes a call that counts a list with room for several items. It may be inside a structure.
pub fn Author.call_that_counts_items(edit self) -> Row {
  loop {
    members = @call().members
    candidates = members + members.flat_map(member => copy member.fields)
    if candidates.first_where(member => member.shape is :list(_, 3)) is some(list) {
      return Row { members, counts: list.name }
    }
  }
}

fn Author.members(edit self, most: Int, context: Context) -> List<Member> {
  if @makes_choices { return @members_and_choices(3, context) }
  List.filled_by(1 + @rng.below(most), _ => @member(context))
}

fn Author.members_and_choices(edit self, most: Int, context: Context) -> List<Member> {
  var members = List<Member>()
  for _ in 0..1 + @rng.below(4) {
    room = most - extent(members) / member_size
    if context.depth < 3 and @rng.chance(0.4) and @rng.choice(@selectors) is some(selector) {
      members.push(@choice(selector, room, context))
    } else if room > 0 {
      wants_selector = @rng.chance(if members.is_empty() { 0.6 } else { 0.1 })
      members.push(
        if wants_selector and context.depth < 3 and not context.is_output {
          @selector(context)
        } else {
          @member(context)
        }
      )
    }
  }

  members
}

// A selector chooses by a value from 0 to 3, or if it's signed from -3 to 0.
fn Author.selector(edit self, context: Context) -> Member {
  @names += 1
  (name, width) = (@names, 1 << @rng.below(4))
  shape: Shape = match @rng.below(3) {
    0 => :unsigned(0, 3)
    1 => :signed(-3, 0)
    else => :flags(0x33)
  }

  mask: u64? = if shape is :flags(_) { 0xf } else { none }
  is_signed = shape is :signed(_, _)
  @selectors.push(Selector { name, width, is_signed, mask, may_be_absent: context.may_be_absent })
  plain_member(name, width, shape)
}

fn plain_member(name: Int, width: Int, shape: Shape) -> Member {
  length = Length { width: 8, high: u64.max_value() }
  Member { name, width, may_be_null: false, shape, length, fields: [] }
}

fn Author.choice(edit self, selector: Selector, room: Int, context: Context) -> Member {
  var groups = List.filled(3, List<i128>())
  for value in 0..4 {
    if @rng.chance(0.85) {
      groups[@rng.below(3)].push(if selector.is_signed { -value } else { value })
    }
  }

  groups.retain(values => not values.is_empty())
  lacks_zero = selector.may_be_absent and not groups.any(values => values.has(0))
  if groups.is_empty() or lacks_zero or @rng.chance(0.6) { groups.push([]) }

  (first_name, visible) = (@names, @selectors.size)
  var branches = List<Branch>(), last_name = @names
  for values in groups {
    @names = first_name
    members = @members_and_choices(if @rng.chance(0.15) { 0 } else { room }, Context {
      ..context,
      depth: context.depth + 1,
    })

    var branch = Branch { values, members, op: none, counts: none, least_size: none }
    if not context.is_in_list {
      branch.counts = @counted_among(branch.members)
      if @rng.chance(0.5) { branch.op = @rng.below(1000) }
    }

    if context.is_versioned and @rng.chance(0.4) { branch.least_size = @rng.below(5) * member_size }
    branches.push(branch)
    last_name = max(last_name, @names)
    @selectors.truncate(visible)
  }

  @names = last_name
  plain_member(selector.name, 8, :choice(Fork {
    selector,
    error_number: 1 + @rng.below(4095),
    branches,
  }))
}

fn Author.member(edit self, context: Context) -> Member {
  @names += 1
  name = @names
  direction = Direction.all[@rng.below(3)]
  may_be_null = context.may_be_absent or @rng.chance(0.2)
  inner = Context {
    ..context,
    depth: context.depth + 1,
    is_output: direction == :output,
    is_versioned: false,
  }

  var fields = List<Member>()
  choices = if context.is_output { 2 } else if context.depth == 3 { 6 } else { 10 }
  shape: Shape = match @rng.below(choices) {
    0 => :signed(-@rng.below(100), @rng.below(100))
    1 if @rng.chance(0.5) => :flags(@rng.next())
    1 => {
      low = if context.is_output or context.may_be_absent { 0 } else { @rng.below(100) }
      :unsigned(u64(low), u64(low + @rng.below(150)))
    }
    2 => :string(@rng.below(200))
    3 => :strings(@rng.below(60))
    4 => :bytes(direction, @max_count(), @rng.below(80))
    5 => :bytes(if direction == :both { :output } else { direction }, @max_count(), none)
    6 | 7 if not context.is_in_list => {
      visible = @selectors.size
      fields = @members(2, Context { ..inner, is_in_list: true, may_be_absent: false })
      @selectors.truncate(visible)
      :list(direction, @rng.below(4))
    }
    else => {
      source = Source.all[@rng.below(3)]
      is_versioned = source != :fixed
      fields =
        @members(2, Context { ..inner, may_be_absent: may_be_null or is_versioned, is_versioned })
      current = record_size(fields)
      (oldest, largest) = if source == :fixed { (current, current) } else { (16, current + 200) }
      :structure(direction, Sizes { source, oldest, current, largest })
    }
  }

  is_number = shape is :signed(_, _) | :unsigned(_, _) | :flags(_)
  width = if is_number { 1 << @rng.below(4) } else { 4 << @rng.below(2) }
  high = if @rng.chance(0.1) { u64(@rng.below(300)) } else { u64.max_value() }
  length = Length { width: 1 << @rng.below(4), high }
  Member { name, width, may_be_null: may_be_null and not is_number, shape, length, fields }
}

fn Author.max_count(edit self) -> Size? {
  if @rng.chance(0.5) { @rng.below(12) } else { none }
}

// Puts members in the package's own words. The first is `offset` bytes into the registers or its
// structure.
pub fn describe(members: [Member], is_call: Bool, offset: Size) -> List<Argument<Int, Int>> {
  var arguments = List<Argument<Int, Int>>()
  for at, member in members {
    start = offset + extent(members[..at])
    if member.shape is :choice(fork) {
      arguments.push(describe_choice(fork, is_call, start))
      continue
    }

    Length { width, high } = member.length
    length_place = if is_call { register(start / 8 + 1, width) } else { field(start + 8, width) }
    arguments.push(unsigned(-member.name, length_place, high: high))
    place = if is_call { register(start / 8, member.width) } else { field(start, member.width) }
    argument = describe_one(member, place)
    arguments.push(if member.may_be_null { argument.or_null() } else { argument })
  }

  arguments
}

fn describe_choice(fork: Fork, is_call: Bool, offset: Size) -> Argument<Int, Int> {
  var cases = List<Case<Int, Int>>(), fallback: Fallback<Int, Int>? = none
  for Branch { values, members, op, counts, least_size } in fork.branches {
    arguments = describe(members, is_call, offset)
    if values.is_empty() {
      fallback = Fallback { arguments, op, counts, least_size }
    } else {
      cases.push(Case { values, arguments, op, counts, least_size })
    }
  }

  choice(fork.selector.name, cases, fallback, fork.selector.mask, fork.error_number)
}

fn describe_one(member: Member, place: Place) -> Argument<Int, Int> {
  (name, length, fields) =
    (member.name, -member.name, describe(member.fields, is_call: false, offset: member_size))
  match member.shape {
    :choice(_) => panic("a choice has no place")
    :signed(low, high) => signed(name, place, low, high)
    :unsigned(low, high) => unsigned(name, place, low, high)
    :flags(known) => flags(name, place, known)
    :string(max_length) => string(name, place, max_length)
    :strings(max_size) => string_list(name, place, max_size)
    :bytes(way, none, none) => stream(name, place, way, length)
    :bytes(way, some(count), none) => stream_list(name, place, way, length, count)
    :bytes(way, none, some(size)) => buffer(name, place, way, length, size)
    :bytes(way, some(count), some(size)) => buffer_list(name, place, way, length, count, size)
    :list(way, count) => {
      structure_list(name, place, way, length, count, record_size(member.fields), fields)
    }
    :structure(way, Sizes { source, oldest, current, largest }) => {
      versions = Versions { oldest, current, largest }
      match source {
        :fixed => structure(name, place, way, current, fields)
        :argument => versioned(name, place, way, :argument(length), versions, fields)
        :first_field => versioned(name, place, way, :first_field(4), versions, fields)
      }
    }
  }
}

// `spite` is the chance that each word that it writes is a nasty one. `latest` has the last word
// that it gave for each name.
pub data Program {
  rng: Rng,
  spite: F64,
  space: AddressSpace,
  next: Int = 0x100,
  latest: Map<Int, u64> = Map(),
}

pub fn Program.new(seed: u64) -> Program {
  var rng = random.new(seed), space = AddressSpace.new()
  space.map(0, heap_end)
  Program { spite: [0.0, 0.02, 0.1][rng.below(3)], rng, space }
}

// Returns the words for some members, having put all that they point to in memory.
pub fn Program.lay_out(edit self, members: [Member]) -> List<u8> {
  members.flat_map(member => {
    if member.shape is :choice(fork) {
      chosen = fork.branch_for(@latest.get(member.name) else 0)
      laid_out = if chosen is some(at) { @lay_out(fork.branches[at].members) } else { [] }
      return laid_out + @rng.bytes(extent([member]) - laid_out.size)
    }

    (word, length) = @value(member)
    var bytes = words([@twist(word), @twist(length)])
    bytes[member.width..8].copy_from(@rng.bytes(8 - member.width))
    bytes[8 + member.length.width..].copy_from(@rng.bytes(8 - member.length.width))
    @latest[member.name] = number_in(bytes[..member.width])
    bytes
  })
}

// Sometimes takes away a page that's in use, or makes it read-only.
pub fn Program.lose_a_page(edit self) {
  address = @rng.below(@next + 0x100)
  match @rng.below(4) {
    0 => @space.unmap(address, 1)
    1 => @space.map(address, 1, :read_only)
    else => {}
  }
}

fn Program.twist(edit self, word: u64) -> u64 {
  if not @rng.chance(@spite) { return word }
  nasty = [0, word +% 1, word -% 1, user_end - 4, user_end, 1 << 63, 0 -% word, @rng.next()]
  nasty[@rng.below(nasty.size)]
}

// Things are often put across the end of a page, and junk follows them.
fn Program.place(edit self, bytes: [u8]) -> u64 {
  if @rng.chance(0.2) {
    @next = max(@next, @next.round_up(0x1000) - @rng.below(bytes.size + 1))
  }

  if @next + bytes.size > user_end + 64 { @next = 0x100 }
  address = @next
  @space.poke(address, bytes + @rng.bytes(@rng.below(8)))
  @next += bytes.size + @rng.below(8)
  u64(address)
}

// Returns a size that's usually within a limit, and often at it or just past.
fn Program.near(edit self, limit: Int) -> Int {
  if @rng.chance(0.2) { limit + Int(@rng.chance(0.3)) } else { @rng.below(limit + 1) }
}

fn Program.text(edit self, size: Int) -> u64 {
  @place(List.filled_by(size, _ => u8(1 + @rng.below(255))) + [0])
}

fn Program.value(edit self, member: Member) -> (u64, u64) {
  if member.may_be_null and @rng.chance(0.15) { return (0, u64(@rng.below(3))) }
  match member.shape {
    :choice(_) => panic("a choice has no word of its own")
    :signed(low, high) => (u64.wrap(low + @near(high - low)), 0)
    :unsigned(low, high) => (low + u64(@near(Int(high - low))), 0)
    :flags(known) => (@rng.next() & known, 0)
    :string(max_length) => (@text(@near(max_length)), 0)
    :strings(max_size) => {
      pointers = List.filled_by(@rng.below(4), _ => @twist(@text(@near(max_size / 3))))
      (@place(words(pointers + [0], member.width)), 0)
    }
    :bytes(_, none, max_size) => {
      size = @near(max_size else 300)
      (@place(@rng.bytes(size)), u64(size))
    }
    :bytes(_, some(max_count), max_size) => {
      count = @near(max_count)
      var entries = List<u64>()
      for _ in 0..count {
        size = @near((max_size else 300) / count + 1)
        entries.extend([@twist(@place(@rng.bytes(size))), @twist(u64(size))])
      }

      (@place(words(entries, member.width)), u64(count))
    }
    :structure(_, sizes) => {
      most = if @rng.chance(0.5) { sizes.current } else { sizes.largest }
      size = sizes.oldest + @near(most - sizes.oldest)
      var bytes = words([@twist(u64(size)), @rng.next()]) + @lay_out(member.fields)
      bytes.grow_to(size, 0)
      if size > sizes.current and @rng.chance(0.1) {
        bytes[sizes.current + @rng.below(size - sizes.current)] = 1
      }

      (@place(bytes), u64(size))
    }
    :list(_, max_count) => {
      count = @near(max_count)
      items = List.filled_by(count, _ => @rng.bytes(16) + @lay_out(member.fields))
      (@place(items.flatten()), u64(count))
    }
  }
}
