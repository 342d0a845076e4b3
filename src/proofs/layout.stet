// What a layout's tables mean, and why a line that fits them is read as its sample was.
part of layout

// Whether this is a due time and a separator, whose last digit counts in so many microseconds.
pub spec fn is_head(sample: [u8], unit: Int) -> Bool {
  opaque
  all = read(sample, sample.size)
  all.stage is :gap | :comma and not all.is_negative and unit * 10.power(all.places) == 1_000_000
}

// Ten to the power of the number of digits among these bytes.
pub spec fn scale(bytes: [u8], from: Int, to: Int) -> Int {
  claim result >= 1
  decreases to - from

  if to <= from { return 1 }
  if is_digit(bytes.get(to - 1) else 0) {
    10 * scale(bytes, from, to - 1)
  } else {
    scale(bytes, from, to - 1)
  }
}

pub spec fn Pattern.expects(self, at: Int, byte: u8?) -> Bool {
  0 <= at < 64 and match byte {
    some(digit) if is_digit(digit) => @expected[at] == '0' and @limits[at] == 9
    some(other) => @expected[at] == other and @limits[at] == 0
    none => @expected[at] == 0 and @limits[at] == 255
  }
}

pub spec fn Pattern.is_of(self, sample: [u8], width: Int) -> Bool {
  width > 0 and every at in 0..64 { @expects(at, sample.get(at % width + sample.size - width)) }
}

pub spec fn Pattern.is_of_tail(self, has_cr: Bool) -> Bool {
  every at in 0..64 {
    @expects(at, if has_cr and at % 8 == 7 { u8('\r') } else { u8('0') })
  }
}

pub spec fn weight_of(expected: [u8], index: Int, width: Int) -> Int {
  if index % 2 == 1 { 1 } else { scale(expected, (index + 1) * width, (index + 2) * width) }
}

pub spec fn Pattern.is_weighted(self) -> Bool {
  opaque
  (every i in 0..64 {
    if is_digit(@expected[i]) { @limits[i] == 9 }
  })
    and (every i in 0..64 {
      @byte_weights[i] == if is_digit(@expected[i]) { weight_of(@expected, i, 1) } else { 0 }
    })
    and (every i in 0..32 { @pair_weights[i] == weight_of(@expected, i, 2) })
    and every i in 0..32 { @quad_weights[i] == weight_of(@expected, i % 16, 4) }
}

pub proof fn powers_grow(low: Int, high: Int) {
  require 0 <= low <= high
  claim 10.power(low) <= 10.power(high)
}

proof fn scale_counts_digits(bytes: [u8], from: Int, to: Int) {
  require 0 <= from <= to <= bytes.size
  claim scale(bytes, from, to) == 10.power(bytes[from..to].count(byte => is_digit(byte)))
  decreases to

  if from < to { scale_counts_digits(bytes, from, to - 1) }
}

pub proof fn scales_multiply(bytes: [u8], from: Int, middle: Int, to: Int) {
  require from <= middle <= to
  claim scale(bytes, from, to) == scale(bytes, from, middle) * scale(bytes, middle, to)
  decreases to - middle

  if middle < to { scales_multiply(bytes, from, middle, to - 1) }
}

pub proof fn scales_agree(bytes: [u8], from: Int, others: [u8], other_from: Int, count: Int) {
  require count >= 0
  require every i in 0..count {
    is_digit(bytes.get(from + i) else 0) == is_digit(others.get(other_from + i) else 0)
  }

  claim scale(bytes, from, from + count) == scale(others, other_from, other_from + count)

  if count > 0 { scales_agree(bytes, from, others, other_from, count - 1) }
}

// With no comment and no sign, the places are the digits after the first point.
proof fn places_follow_point(line: [u8], point: Int, count: Int) {
  require 0 <= count <= line.size, 0 <= point, not line.has('#'), not line.has('-')
  require count <= point or line[point] == '.', every i in 0..min(point, count) { line[i] != '.' }

  spec so_far = read(line, count)
  claim not so_far.is_negative and so_far.stage is not :sign | :remark | :comment
  claim so_far.stage is :size | :trailing | :bad
    or if count <= point {
      so_far.places == 0 and so_far.stage is not :point | :fraction
    } else {
      so_far.places == line[point..count].count(byte => is_digit(byte))
        and so_far.stage is not :indent | :whole
    }

  if count > 0 { places_follow_point(line, point, count - 1) }
}

proof fn sample_is_head(line: [u8], frame: frame_list.Frame, size_at: Int, point: Int, unit: Int) {
  require format.spells(line, frame), not line.has('#'), not line.has('-'), 0 <= point <= size_at
  require 0 < size_at < line.size,
    not is_digit(line[size_at - 1]),
    every i in size_at..line.size { is_digit(line[i]) }
  require point == size_at or line[point] == '.', every i in 0..point { line[i] != '.' }

  spec places = line[point..size_at].count(byte => is_digit(byte))

  require places <= 6, unit == 10.power(6 - places)

  claim is_head(line[..size_at], unit)

  format.reads_digits(line, size_at, line.size)
  places_follow_point(line, point, size_at)
  prove unit * 10.power(places) == 1_000_000
}

proof fn head_is_in_range(head: Pattern, sample: [u8], point: Int, unit: Int) {
  require head.is_of(sample, head_bytes), 0 <= point <= sample.size <= head_bytes

  spec whole_digits = sample[..point].count(byte => is_digit(byte))
  spec places = sample[point..].count(byte => is_digit(byte))

  require whole_digits <= max_whole_digits, places <= 6, unit == 10.power(6 - places)

  claim unit * scale(head.expected, 8, 16) * scale(head.expected, 0, 8) <= geometry.max_micros
  claim 1 <= unit <= 1_000_000

  spec from = sample.size - head_bytes
  scales_multiply(head.expected, 0, 8, 16)
  scales_agree(head.expected, 0, sample, from, head_bytes)
  scales_multiply(sample, from, 0, sample.size)
  prove every to in from..1 { scale(sample, from, to) == 1 }
  scales_multiply(sample, 0, point, sample.size)
  scale_counts_digits(sample, 0, point)
  scale_counts_digits(sample, point, sample.size)
  powers_grow(whole_digits, max_whole_digits)
  prove unit * 10.power(places) == 1_000_000 by { cases places }
}
