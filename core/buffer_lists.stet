// Copies a list of buffers, such as an array of iovecs, and checks where each one is.

import ../arguments { Width }
import ../memory { Address, UserMemory }
import ../outcome { Reason }
import ./copying { Span, copy_in, is_in_user_space, user_span }
import ./numbers { load_word }
import ./traffic { bytes_loaded, load, reads_on_from }

must not panic

// How many entries are fetched at a time.
const batch_size = 8

// How many spans were kept, and their total size.
pub data Located { span_count: Size, size: Size }

// Each entry is a pointer and then a size, both of this width. The spans of those that aren't empty
// go at the start of `spans`, which limits how many entries there may be.
pub fn copy_buffer_list<M: UserMemory>(
  edit memory: M,
  pointer: u64,
  count: u64,
  width: Width,
  user_end: Address,
  edit spans: [Span],
) -> Located fails Reason {
  claim if count > spans.size { fails }
  claim if succeeds { result.span_count <= count }
  claim before load(_, address, part) { is_in_user_space(address, part.size, user_end) }
  claim before load(_, address, _) { reads_on_from(pointer, address) }
  claim if succeeds { bytes_loaded() == count * 2 * width and not load returned 0 }

  // Every buffer that's kept is in user space, and the total is the sum of their sizes.
  claim if succeeds {
    every span in spans[..result.span_count] { span.is_within(user_end) }
  }

  claim if succeeds {
    result.size == spans[..result.span_count].sum(span => span.size)
  }

  if count > u64(spans.size) { fail :too_many }
  entry_size = 2 * width
  var rest = user_span(pointer, count * u64(entry_size), user_end) else fail :bad_address
  var batch = [u8(0); batch_size * 16], left = Int(count), kept = 0, total: Size = 0
  while left > 0 {
    invariant 0 <= kept <= count - left and left >= 0 and rest.size == left * entry_size
    invariant left == 0 or rest.address == pointer + (count - left) * entry_size
    invariant bytes_loaded() == (count - left) * entry_size and not load returned 0
    invariant every span in spans[..kept] { span.is_within(user_end) }
    invariant total == spans[..kept].sum(span => span.size)

    entries = min(left, batch_size)
    size = entries * entry_size
    if copy_in(edit memory, rest, edit batch[..size]) < size { fail :bad_address }
    for entry in 0..entries {
      invariant 0 <= kept <= count - left + entry
      invariant every span in spans[..kept] { span.is_within(user_end) }
      invariant total == spans[..kept].sum(span => span.size)

      at = entry * entry_size
      span = user_span(load_word(batch, at, width), load_word(batch, at + width, width), user_end)
        else fail :bad_address
      if span.size == 0 { continue }

      // Buffers may overlap, so together they can be larger than any address space.
      total = Size.of(total + span.size) else fail :out_of_range
      spans[kept] = span
      kept += 1
    }

    rest = rest.after(size)
    left -= entries
  }

  Located { span_count: kept, size: total }
}
