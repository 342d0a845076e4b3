// Why a number that's written eight digits at a time is that number in decimal.
part of cells

spec fn shown_at(number: Int, place: Int) -> u8 {
  if place > 0 and without_digits(number, place) == 0 { ' ' } else { digit_at(number, place) }
}

spec fn are_four_digits(word: u64, from: Int, number: Int) -> Bool {
  (a, b, c, d) =
    (byte_of(word, from), byte_of(word, from + 1), byte_of(word, from + 2), byte_of(word, from + 3))
  a < 10
    and b < 10
    and c < 10
    and d < 10
    and 1000 * Int(a) + 100 * Int(b) + 10 * Int(c) + d == number
}

proof fn digit_or_blank(digit: u8) {
  require digit < 10
  claim (digit | '0') ^ 0 == '0' + digit and (digit > 0 or (digit | '0') ^ 0x10 == ' ')
}

proof fn fours_make_eight(number: Int, digits: u64) {
  require number >= 0,
    are_four_digits(digits, 0, number / 10_000),
    are_four_digits(digits, 4, number % 10_000)
  claim every k in 0..8 { byte_of(digits, k) == without_digits(number, 7 - k) % 10 }

  claim every k in 0..8 { byte_of(digits | zeros, k) == digit_at(number, 7 - k) } by {
    prove byte_of(digits | zeros, k) == byte_of(digits, k) | '0' by bits
  }
}

proof fn dropping_adds_up(number: Int, first: Int, second: Int) {
  require first >= 0, second >= 0
  claim without_digits(number, first + second)
    == without_digits(without_digits(number, first), second)
  claim without_digits(0, first) == 0 and (number < 0 or without_digits(number, first) >= 0)
  decreases first

  if first > 0 { dropping_adds_up(number / 10, first - 1, second) }
}

proof fn nothing_is_left(number: Int, count: Int, more: Int) {
  require 0 <= count <= more
  claim if without_digits(number, count) == 0 { without_digits(number, more) == 0 }
}

proof fn group_drops_eight(number: Int, count: Int) {
  require number >= 0, count >= 0

  spec rest = without_digits(number, count)
  claim without_digits(number, count + 8) == rest / 100_000_000
  claim every place in count..count + 8 {
    digit_at(number, place) == digit_at(rest % 100_000_000, place - count)
  }

  dropping_adds_up(number, count, 8)
  prove every place in count..count + 8 {
    digit_at(number, place) == digit_at(rest % 100_000_000, place - count)
  } by {
    high_digits_are_ignored(rest % 100_000_000, rest / 100_000_000, 8, place - count)
  }
}

proof fn high_digits_are_ignored(low: Int, high: Int, count: Int, place: Int) {
  require low >= 0, high >= 0, 0 <= place < count
  claim digit_at(low + high * 10.power(count), place) == digit_at(low, place)
  decreases place

  if place > 0 {
    high_digits_are_ignored(low / 10, high, count - 1, place - 1)
  }
}

proof fn blanks_are_leading_zeros(number: Int, digits: u64, blanks: Int, room: Int) {
  require 0 <= number < 100_000_000, 0 <= blanks < 8, 8 - blanks <= room
  require every k in 0..8 { byte_of(digits, k) == without_digits(number, 7 - k) % 10 }
  require blanks == 7 or byte_of(digits, blanks) != 0,
    every k in 0..8 { k >= blanks or byte_of(digits, k) == 0 }
  claim every place in 1..room + 1 {
    (without_digits(number, place) == 0) == (place >= 8 - blanks)
  }

  prove every k in 0..blanks + 1 { without_digits(number, 8 - k) == 0 }

  prove every place in 1..room + 1 {
    (without_digits(number, place) == 0) == (place >= 8 - blanks)
  } by {
    if place >= 8 - blanks { nothing_is_left(number, 8 - blanks, place) }
  }
}

proof fn cell_has_digits(number: Int, width: Int) {
  require number >= 0, width > 0, without_digits(number, width) == 0

  spec text = cell_of(number, width)
  claim text.size == width and every i, byte in text { byte == shown_at(number, width - 1 - i) }

  decreases width

  if number < 10 {} else { cell_has_digits(number / 10, width - 1) }
}

proof fn groups_make_cell(out: [u8], from: Int, to: Int, number: Int, later: Int) {
  spec (first, middle) = (without_digits(number, later), to - later)

  require 0 <= from < middle <= to <= out.size, number >= 0, later == 0 or first > 0
  require without_digits(first, middle - from) == 0
  require every i in from..middle { out[i] == shown_at(first, middle - 1 - i) }
  require every i in middle..to { out[i] == digit_at(number, to - 1 - i) }

  claim out[from..to] == cell_of(number, to - from)

  dropping_adds_up(number, later, middle - from)
  cell_has_digits(number, to - from)
  prove every i in from..to { out[i] == shown_at(number, to - 1 - i) } by {
    if i < middle { dropping_adds_up(number, later, middle - 1 - i) }
  }
}
