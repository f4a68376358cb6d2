// Runs random programs against random tables, through both the gate and the plain version.

import callgate { Gate, Options, Request, Table }
import random { Rng }
import callgate/arguments { Call }
import callgate/memory { Address, AddressSpace, UserMemory }
import callgate/outcome { Outcome, Partial, Reason }
import callgate/registers { x86_64 }
import ./model { Found, Member, Model, number_in, record_size, signed_value }
import ./random_calls { Author, Program, describe, heap_end, user_end }

// Counts the gate's reads of each byte, and checks that it stays in user space.
data Watched { space: AddressSpace, reads: Map<Int, Int> = Map(), stores: Int = 0 }

Watched is UserMemory {
  fn load(edit self, address: Address, edit into: [u8]) -> Bool {
    expect address > 0 and address + into.size <= user_end
    if not @space.load(address, edit into) { return false }
    for at in address..address + into.size { @reads.increment(at) }
    true
  }

  fn store(edit self, address: Address, bytes: [u8]) -> Bool {
    expect address > 0 and address + bytes.size <= user_end
    @stores += 1
    @space.store(address, bytes)
  }
}

fn expect_found(request: Request<Int, Int>, found: Found) {
  (name, item) = (found.member.name, found.item)
  if found.member.may_be_null { expect request.is_null(name, item) == (found.word == 0) }
  match found.member.shape {
    :signed(_, _) => expect request.int(name, item) == signed_value(found.word, found.member.width)
    :flags(_) => expect request.uint(name, item) == found.word
    :string(_) => expect request.bytes(name, item) == found.bytes
    :strings(_) => {
      expect request.count(name, item) == found.count
      expect request.strings(name, item).list().flat_map(bytes => bytes + [0]) == found.bytes
    }
    :bytes(direction, _, max_size) => {
      expect request.size(name, item) == found.size()
      expect direction == :output or max_size is none or request.bytes(name, item) == found.bytes
    }
    :structure(_, _) => {
      expect request.size(name, item) == found.size() and request.bytes(name, item) == found.bytes
    }
    :list(_, _) => {
      expect request.count(name) == found.count
      expect List.filled_by(found.count, at => copy request.bytes(name, at)).flatten()
        == found.bytes
    }
  }
}

// What should happen to an argument once the handler returns: these bytes are copied back, or a
// stream that stopped after this many is reported.
type Pending = copy_back(List<u8>) | stopped(Size) | nothing

// Does something random with one argument, in both the request and the model.
fn act(
  edit request: Request<Int, Int>,
  edit memory: Watched,
  edit model: Model,
  edit rng: Rng,
  found: Found,
) -> Pending {
  (name, item) = (found.member.name, found.item)
  var bytes = rng.bytes(rng.below(200))
  cut = rng.below(bytes.size + 1)
  match found.member.shape {
    :bytes(:input, _, none) => {
      size = request.read(name, edit memory, edit bytes[..cut], item)
        + request.read(name, edit memory, edit bytes[cut..], item)
      addresses = found.addresses(bytes.size)
      for at, address in addresses {
        byte = model.load(address) else {
          expect size == at
          return :stopped(at)
        }

        expect bytes[at] == byte
      }

      expect size == addresses.size
      :nothing
    }
    :bytes(:output, _, none) => {
      size = request.write(name, edit memory, bytes[..cut], item)
        + request.write(name, edit memory, bytes[cut..], item)
      stop = model.store(found, bytes)
      expect size == (stop else min(bytes.size, found.size()))
      if stop is some(at) { :stopped(at) } else { :nothing }
    }
    :bytes(:output | :both, _, some(max_size)) => {
      size = request.put(name, bytes[..cut], item) + request.put(name, bytes[cut..], item)
      expect size == min(bytes.size, min(found.size(), max_size))
      :copy_back(copy bytes[..size])
    }
    :structure(:output | :both, _) => {
      request.edit_bytes(name, item)[9] = 0x5a
      var changed = found.bytes + List.filled(found.size(), u8(0))
      changed[9] = 0x5a
      :copy_back(changed)
    }
    :list(:output | :both, _) if found.count > 0 => {
      (last, item_size) = (rng.below(found.count), record_size(found.member.fields))
      request.edit_bytes(name, last)[9] = 0x5a
      var changed = copy found.bytes[..(last + 1) * item_size]
      changed[last * item_size + 9] = 0x5a
      :copy_back(changed)
    }
    else => :nothing
  }
}

fn finish(edit model: Model, pending: [(Found, Pending)]) -> Outcome<Int> {
  for (found, next) in pending {
    stop: Size? = match next {
      :copy_back(bytes) => model.store(found, bytes)
      :stopped(copied) => copied
      :nothing => none
    }

    copied = stop else continue
    (argument, item) = (found.member.name, found.item)
    return :partial(Partial { value: 1, argument, item, copied, is_counted: false })
  }

  :done(1)
}

fn compare_call(
  edit gate: Gate<Int, Int>,
  number: u64,
  members: [Member],
  seed: u64,
) -> Outcome<Int> {
  var program = Program(seed)
  registers = program.lay_out(members)
  program.lose_a_page()

  var model = Model { space: program.space, user_end }, memory = Watched { space: program.space }
  var saved = x86_64.registers(number, registers.chunks(8).map(number_in))
  model.check_all(members, [registers]) catch refusal {
    outcome = gate.dispatch(edit saved, edit memory, (edit _, edit _) => panic("bad arguments"))
    expect outcome == :refused(refusal) and memory.stores == 0
    expect_same_traffic(edit memory, edit model)
    return outcome
  }

  all_found = copy model.found
  var pending = List<(Found, Pending)>()
  outcome = gate.dispatch(edit saved, edit memory, (edit request, edit user) => {
    expect user.stores == 0
    for found in all_found { expect_found(request, found) }
    for found in all_found {
      if program.rng.chance(0.2) { continue }
      pending.push((found, act(edit request, edit user, edit model, edit program.rng, found)))
    }

    1
  })

  expect outcome == finish(edit model, pending)
  expect_same_traffic(edit memory, edit model)
  outcome
}

fn expect_same_traffic(edit memory: Watched, edit model: Model) {
  for address, count in memory.reads { expect count <= (model.reads.get(address) else 0) }
  for page in 0..heap_end by 0x1000 {
    expect page_at(edit memory.space, page) == page_at(edit model.space, page)
  }
}

fn page_at(edit space: AddressSpace, address: Address) -> List<u8>? {
  var page = List.filled(0x1000, u8(0))
  if space.load(address, edit page) { page } else { none }
}

// One gate serves every call, so each finds the scratch area as another call left it.
fn compare_kernel(seed: u64) -> List<Outcome<Int>> {
  var author = Author { rng: random.new(seed) }
  rows = List.filled_by(3, _ => author.call())
  calls =
    List.filled_by(3, at => Call { number: u64(at), op: at, arguments: describe(rows[at], true) })
  var gate = Gate.new(Table.new(calls, Options { user_end, max_scratch: 1 << 16 }))
  List.filled_by(12, at => compare_call(edit gate, u64(at % 3), rows[at % 3], author.rng.next()))
}

test "the gate agrees with the plain version" (seed: u64) { _ = compare_kernel(seed) }

test "it does on a fixed sample too, which has every kind of outcome" {
  set_time_limit(120s)
  outcomes = List.filled_by(200, seed => compare_kernel(u64(seed))).flatten()
  expect outcomes.count(outcome => outcome is :done(_)) > 1000
  expect outcomes.count(outcome => outcome is :partial(_)) > 100
  for reason in Reason.all {
    expect outcomes.any(outcome => outcome is :refused(refusal) and refusal.reason == reason)
  }

  expect outcomes.count(outcome => outcome is :refused(refusal) and refusal.item > 0) > 10
}
