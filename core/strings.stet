// Copies strings that end at a zero byte, and lists of them that end at a null pointer.

import ../arguments { Width }
import ../memory { Address, UserMemory }
import ../outcome { Reason }
import ./copying { copy_in, is_in_user_space, user_span }
import ./numbers { load_word }
import ./traffic { load, reads_on_from, was_loaded }

must not panic

// Most strings are short, so fetching the whole of their room would mostly be wasted.
const chunk_size = 128

// Copies a string and its terminator to the start of `into`, and returns its length. The terminator
// is looked for in the copy, so nothing that the program does later can move it. The bytes after it
// in `into` mean nothing, and a missing page after it doesn't matter.
pub fn copy_string<M: UserMemory>(
  edit memory: M,
  pointer: u64,
  user_end: Address,
  edit into: [u8],
) -> Size fails Reason {
  claim if succeeds {
    result < into.size and into[result] == 0 and not into[..result].has(0)
  }

  claim if succeeds { is_in_user_space(pointer, result + 1, user_end) }
  claim if succeeds {
    every at in 0..=result { was_loaded(pointer + at, into[at]) }
  }

  claim before load(_, address, _) { reads_on_from(pointer, address) }
  claim before load(_, address, part) { is_in_user_space(address, part.size, user_end) }

  if pointer >= u64(user_end) { fail :bad_address }
  reach = min(into.size, user_end - Int(pointer))
  span = user_span(pointer, u64(reach), user_end) else fail :bad_address

  var done = 0
  while done < span.size {
    invariant 0 <= done <= span.size and reads_on_from(pointer, pointer + done)
    invariant every at in 0..done { into[at] != 0 and was_loaded(pointer + at, into[at]) }

    rest = span.after(done)
    end = done + min(rest.size_in_first_page(), chunk_size)
    if copy_in(edit memory, rest, edit into[done..end]) < end - done { fail :bad_address }
    if into[done..end].find(0) is some(at) {
      // The proof needs this step for some of the memories that an importer may have.
      prove every earlier in 0..done + at { into[earlier] != 0 }
      return done + at
    }

    done = end
  }

  fail if span.size < into.size { :bad_address } else { :string_too_long }
}

pub data Packed { count: Size, size: Size }

// Copies the strings of a list such as argv one after another, each with its terminator.
pub fn copy_strings<M: UserMemory>(
  edit memory: M,
  pointer: u64,
  width: Width,
  user_end: Address,
  edit into: [u8],
) -> Packed fails Reason {
  claim if succeeds {
    result.size <= into.size
      and result.count == into[..result.size].count_of(0)
      and (result.size == 0 or into[result.size - 1] == 0)
      and is_in_user_space(pointer, (result.count + 1) * width, user_end)
  }

  claim before load(_, address, part) { is_in_user_space(address, part.size, user_end) }

  // Each pointer is read once, and then its string is.
  claim never uses load except [copy_pointer, copy_string]
  claim before copy_pointer(_, address, _, _) {
    address == pointer + copy_pointer.calls.size * width
  }

  claim before copy_string(_, string, _, _) {
    last copy_pointer returned string and copy_string.calls.size < copy_pointer.calls.size
  }

  var count = 0, size = 0
  loop {
    decreases into.size - size
    invariant 0 <= count <= size <= into.size
    invariant copy_pointer.calls.size == count and copy_string.calls.size == count

    next = pointer.checked_add(u64(count * width)) else fail :bad_address
    string = copy_pointer(edit memory, next, width, user_end)
    if string == 0 { return Packed { count, size } }

    length = copy_string(edit memory, string, user_end, edit into[size..]) catch reason {
      fail if reason is :string_too_long { :too_large } else { reason }
    }

    prove into[size..size + length].count_of(0) == 0
    count += 1
    size += length + 1
  }
}

fn copy_pointer<M: UserMemory>(edit memory: M, pointer: u64, width: Width, user_end: Address) -> u64
    fails Reason {
  claim if succeeds { is_in_user_space(pointer, width, user_end) }
  claim before load(_, address, part) {
    reads_on_from(pointer, address) and is_in_user_space(address, part.size, user_end)
  }

  var entry = [u8(0); 8]
  span = user_span(pointer, u64(width), user_end) else fail :bad_address
  if copy_in(edit memory, span, edit entry[..width]) < width { fail :bad_address }
  load_word(entry, 0, width)
}
