// Moves bytes through a buffer's spans in order, as if they were one run.

import ../memory { UserMemory, page_size }
import ./copying { Span, copy_in, copy_out }

const zeros = [u8(0); page_size]

// A cursor only goes forward, so it never reads a byte twice. It stops for good at a missing page,
// so what it has moved has no gaps.
pub type Cursor {
  span: Size = 0,    // The position of the span that it's in.
  offset: Size = 0,  // How far it is into that one.
  pub readonly moved: Size = 0,
  pub readonly is_stopped: Bool = false,
}

pub fn Cursor.new() -> Cursor { Cursor {} }

// Fills `into` until the spans end or a page is missing, and returns how many bytes that was.
pub fn Cursor.read<M: UserMemory>(
  edit self,
  edit memory: M,
  spans: [Span],
  edit into: [u8],
) -> Size {
  @advance(spans, into.size, (span, from, to) => copy_in(edit memory, span, edit into[from..to]))
}

// Writes `bytes` until the spans end or a page is missing, and returns how many that was.
pub fn Cursor.write<M: UserMemory>(edit self, edit memory: M, spans: [Span], bytes: [u8]) -> Size {
  @advance(spans, bytes.size, (span, from, to) => copy_out(edit memory, span, bytes[from..to]))
}

// Writes this many zeros, unless the spans end or a page is missing first.
pub fn Cursor.write_zeros<M: UserMemory>(edit self, edit memory: M, spans: [Span], count: Size) {
  for done in 0..count by zeros.size {
    if @write(edit memory, spans, zeros.first_items(count - done)) < zeros.size { return }
  }
}

// `transfer` moves the bytes `from..to` of those wanted, at the start of a span, and returns how
// many of them it could.
inline fn Cursor.advance(
  edit self,
  spans: [Span],
  wanted: Size,
  transfer: fn(Span, Size, Size) -> Size,
) -> Size {
  var done = 0
  while done < wanted and @span < spans.size and not @is_stopped {
    decreases (spans.size - @span) + (wanted - done) + Int(not @is_stopped)

    rest = spans[@span].after(@offset)
    size = min(rest.size, wanted - done)
    copied = transfer(rest, done, done + size)
    done += copied
    @is_stopped = copied < size
    (@span, @offset) = if copied == rest.size { (@span + 1, 0) } else { (@span, @offset + copied) }
  }

  @moved += done
  done
}
