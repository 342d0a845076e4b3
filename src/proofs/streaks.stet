// Why lines whose heads, tails and lengths all fit spell out the frames that were read from them.
part of streak_parser

// Whether the first `count` slots have their lines' heads and tails, or else the last line's.
spec fn StreakParser.has_slots(self, size_at: Int, count: Int) -> Bool {
  (starts, last) = (@lines.starts, @lines.starts.size - 2)
  last >= 0
    and count <= slots
    and (every at in 0..head_bytes * count {
      @lines.text.get(starts[min(at / head_bytes, last)] + size_at - head_bytes + at % head_bytes)
        == @heads[at]
    })
    and every at in 0..tail_bytes * count {
      @lines.text.get(starts[min(at / tail_bytes, last) + 1] - 1 - tail_bytes + at % tail_bytes)
        == @tails[at]
    }
}

spec data Parsed { parser: StreakParser, shape: Layout }

spec fn Parsed.count(self) -> Int { @parser.line_count }

spec fn Parsed.text(self) -> [u8] { @parser.lines.text }

spec fn Parsed.start(self, i: Int) -> Int { @parser.lines.starts.get(i) else 0 }

spec fn Parsed.heads(self) -> [u8] { head_digits(@parser.heads, @shape) }

spec fn Parsed.tails(self) -> [u8] { tail_digits(@parser.tails, @shape) }

spec fn Parsed.size_length(self, i: Int) -> Int { size_length(@parser.tails, @shape, i) }

spec fn Parsed.is_padded(self) -> Bool {
  @parser.lines.starts.size == @count() + 1
    and @parser.lines.are_whole()
    and @parser.has_slots(@shape.size_at, @count() + lanes)
}

spec fn Parsed.fits(self) -> Bool {
  @is_padded()
    and all_fit(@shape.head, @heads(), @count() * head_bytes)
    and all_fit(@shape.tail, @tails(), @count() * tail_bytes)
}

// The bytes of the first `count` lines that are in neither a head, a size nor a line ending.
spec fn Parsed.unread(self, count: Int) -> Int {
  @start(count) - @start(0) - count * (@shape.size_at + 1) - length_in(@parser.tails, @shape, count)
}

spec fn Parsed.frame(self, i: Int) -> Frame {
  Frame {
    due: due_in(@shape, @heads(), i).clamp(0, geometry.max_micros),
    size: min(number_at(@shape.tail, @tails(), i), size_limit),
  }
}

spec fn Parsed.frames(self, count: Int) -> [Frame] {
  claim result.size == max(count, 0) and every i, frame in result { frame == @frame(i) }

  if count <= 0 { [] } else { @frames(count - 1) + [@frame(count - 1)] }
}

proof fn padding_repeats_length(parsed: Parsed, padded: Int) {
  spec (tails, count) = (parsed.parser.tails, parsed.count())

  require parsed.is_padded(), count <= padded <= count + lanes

  claim length_in(tails, parsed.shape, padded)
    == length_in(tails, parsed.shape, count) + (padded - count) * parsed.size_length(count - 1)

  decreases padded

  if count < padded {
    padding_repeats_length(parsed, padded - 1)
    prove every i in 0..8 { tails[8 * (padded - 1) + i] == tails[8 * (count - 1) + i] }
  }
}

proof fn sizes_add_up(parsed: Parsed, padded: Int) {
  spec frames = parsed.frames(parsed.count())

  require parsed.fits(), parsed.count() <= padded

  claim every i in 0..frames.size + 1 {
    size_of(frames[..i]) == total_in(parsed.shape.tail, parsed.tails(), i)
  }

  claim size_of(frames)
    == size_of(frames[..frames.size])
    <= total_in(parsed.shape.tail, parsed.tails(), padded)

  prove every i, frame in frames {
    frame.size == number_at(parsed.shape.tail, parsed.tails(), i)
  } by {
    number_is_below_scale(parsed.shape.tail, parsed.tails(), i)
  }
}

proof fn low_bits_give_order(frames: [Frame], times: [u32], earliest: Int, gaps: Gaps) {
  require times.size == frames.size, gaps.least >= 0
  require every i, frame in frames {
    earliest <= frame.due <= earliest + max_span and times[i] == u32.wrap(frame.due)
  }

  require every i in 1..times.size {
    gaps.least <= i32.wrap(times[i] -% times[i - 1]) <= gaps.most
  }

  claim every i in 1..frames.size { gaps.least <= frames[i].due - frames[i - 1].due <= gaps.most }
  claim rules.are_in_order(frames)
}

// After `skip` places that add nothing, the places have the text's digits from `from` on.
proof fn weighed_is_number(
  pattern: Pattern,
  all: [u8],
  at: Int,
  skip: Int,
  count: Int,
  text: [u8],
  from: Int,
) {
  require at >= 0,
    from >= 0,
    skip >= 0,
    count >= 0,
    at + count <= all.size,
    from + count - skip <= text.size
  require every i in at..at + min(skip, count) {
    all[i] == 0 or not format.is_digit(pattern.expected[i % 64])
  }

  require every i in at + skip..at + count {
    is_read_as(text[from + i - at - skip], pattern.expected[i % 64], all[i])
  }

  claim weighed(pattern, all, at, count) == format.number_in(text, from, from + count - skip)
  decreases count

  if count > 0 {
    weighed_is_number(pattern, all, at, skip, count - 1, text, from)
  }
}

spec fn is_read_as(byte: u8, expected: u8, digit: u8) -> Bool {
  if format.is_digit(expected) {
    format.is_digit(byte) and digit == Int(byte) - '0'
  } else {
    byte == expected
  }
}

proof fn fitting_byte_is_read(pattern: Pattern, at: Int, sample: u8, byte: u8) {
  require pattern.expects(at, sample), byte ^ pattern.expected[at] <= pattern.limits[at]
  claim is_read_as(byte, pattern.expected[at], byte ^ pattern.expected[at])
    and format.are_alike(sample, byte)
}

proof fn head_is_read(parsed: Parsed, i: Int) {
  spec (shape, text, start) = (parsed.shape, parsed.text(), parsed.start(i))

  require parsed.fits(), 0 <= i < parsed.count()

  claim 0 <= start and start + shape.size_at <= text.size
  claim every k, byte in shape.sample { format.are_alike(byte, text[start + k]) }
  claim due_in(shape, parsed.heads(), i)
    == format.number_in(text, start, start + shape.size_at) * shape.units[1]

  spec (all, first, skip) = (parsed.heads(), head_bytes * i, head_bytes - shape.size_at)
  prove text.get(start + shape.size_at - 1) == parsed.parser.heads[first + 15]
  prove every at in first + skip..first + head_bytes {
    k = at - first - skip
    is_read_as(text[start + k], shape.head.expected[at % 64], all[at])
      and format.are_alike(shape.sample[k], text[start + k])
  } by {
    fitting_byte_is_read(
      shape.head,
      at % 64,
      shape.sample[at - first - skip],
      parsed.parser.heads[at],
    )
  }

  prove every at in first..first + skip { shape.head.expected[at % 64] == 0 } by {
    prove at % 64 % 16 == at - first
  }

  weighed_is_number(shape.head, all, first, skip, head_bytes, text, start)
  weighed_splits(shape.head, all, first, 8, 8)
  layout.scales_agree(shape.head.expected, first % 64 + 8, shape.head.expected, 8, 8)
}

proof fn tail_is_read(parsed: Parsed, i: Int) {
  spec (shape, text, end) = (parsed.shape, parsed.text(), parsed.start(i + 1) - 1)
  spec (from, to) = (end - parsed.size_length(i), end - Int(shape.has_cr))

  require parsed.fits(), 0 <= i < parsed.count()

  claim 0 <= from < to <= end < text.size and text[end] == '\n' and (to == end or text[to] == '\r')
  claim every at in from..to { format.is_digit(text[at]) }
  claim parsed.frame(i).size == format.number_in(text, from, to)

  spec (all, first, skip) = (parsed.tails(), tail_bytes * i, tail_bytes - parsed.size_length(i))
  prove every at in first + skip..first + tail_bytes {
    is_read_as(text[from + at - first - skip], shape.tail.expected[at % 64], all[at])
  } by {
    prove shape.tail.expected[at % 64] == shape.tail.expected[at % 8]
    fitting_byte_is_read(shape.tail, at % 64, shape.tail.expected[at % 64], parsed.parser.tails[at])
  }

  prove every at in from..end {
    if at < to { format.is_digit(text[at]) } else { text[at] == '\r' }
  }

  weighed_is_number(shape.tail, all, first, skip, tail_bytes, text, from)
  number_is_below_scale(shape.tail, all, i)
}

spec fn has_head(text: [u8], start: Int, shape: Layout) -> Bool {
  0 <= start
    and start + shape.size_at <= text.size
    and every k, byte in shape.sample { format.are_alike(byte, text[start + k]) }
}

proof fn head_ends_in_separator(text: [u8], start: Int, shape: Layout) {
  require has_head(text, start, shape)
  claim every at in start..start + shape.size_at { format.is_plain(text[at]) }
  claim not format.is_digit(text[start + shape.size_at - 1])

  format.alike_lines_read_alike(shape.sample, text[start..], shape.size_at)
}

// A head has no LF, and ends in a byte that a size can't have.
proof fn no_line_is_short(parsed: Parsed, from: Int, to: Int) {
  require parsed.fits(), 0 <= from <= to <= parsed.count()
  claim parsed.unread(from) <= parsed.unread(to)
  decreases to

  if from < to {
    no_line_is_short(parsed, from, to - 1)
    head_is_read(parsed, to - 1)
    tail_is_read(parsed, to - 1)
    head_ends_in_separator(parsed.text(), parsed.start(to - 1), parsed.shape)
  }
}

proof fn head_and_size_spell(text: [u8], start: Int, end: Int, shape: Layout, frame: Frame) {
  spec middle = start + shape.size_at

  require has_head(text, start, shape),
    middle < end <= text.size,
    every at in middle..end { format.is_digit(text[at]) }
  require frame.due == format.number_in(text, start, middle) * shape.units[1]
  require frame.size == format.number_in(text, middle, end)

  claim format.spells(text[start..end], frame)

  spec line = text[start..end]
  format.alike_lines_read_alike(shape.sample, line, shape.size_at)
  format.reads_digits(line, shape.size_at, line.size)
  number_in_part(text, start, end, start, middle)
  number_in_part(text, start, end, middle, end)
}

proof fn number_in_part(text: [u8], start: Int, end: Int, from: Int, to: Int) {
  require 0 <= start <= from <= to <= end <= text.size
  claim format.number_in(text[start..end], from - start, to - start)
    == format.number_in(text, from, to)
  decreases to

  if from < to { number_in_part(text, start, end, from, to - 1) }
}

proof fn lines_are_listed(parsed: Parsed, count: Int) {
  require parsed.fits(), parsed.unread(parsed.count()) == 0, 0 <= count <= parsed.count()
  require every i in 0..count {
    0 <= due_in(parsed.shape, parsed.heads(), i) <= geometry.max_micros
  }

  claim 0 <= parsed.start(0) <= parsed.start(count) <= parsed.text().size
  claim format.lists(parsed.text()[parsed.start(0)..parsed.start(count)], parsed.frames(count))
  decreases count

  if count > 0 {
    spec i = count - 1
    lines_are_listed(parsed, i)
    line_is_listed(parsed, i)
    format.lists_join(
      parsed.text(),
      parsed.start(0),
      parsed.start(i),
      parsed.start(count),
      parsed.frames(i),
      [parsed.frame(i)],
    )
  }
}

proof fn line_is_listed(parsed: Parsed, i: Int) {
  spec (text, start, end) = (parsed.text(), parsed.start(i), parsed.start(i + 1) - 1)

  require parsed.fits(), parsed.unread(parsed.count()) == 0, 0 <= i < parsed.count()
  require 0 <= due_in(parsed.shape, parsed.heads(), i) <= geometry.max_micros

  claim 0 <= start <= end < text.size and format.lists(text[start..end + 1], [parsed.frame(i)])

  spec body_end = end - Int(parsed.shape.has_cr)
  no_line_is_short(parsed, 0, i)
  no_line_is_short(parsed, i + 1, parsed.count())
  head_is_read(parsed, i)
  tail_is_read(parsed, i)
  head_ends_in_separator(text, start, parsed.shape)
  head_and_size_spell(text, start, body_end, parsed.shape, parsed.frame(i))
}
