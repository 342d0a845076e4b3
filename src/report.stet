// What the command prints.
part proofs/report

import cores
import io
import unicode
import ./cutting { Longest }
import ./delay_table { Need, Row }
import ./geometry { Point, micros_per_second }
import ./link { Link }
import ./progress { Answer }
import ./schedule { Schedule }
import ./spec/format { byte_of }
import ./stretches { Page, Stretches }
import ./survey { Misfit }

const stretch_headings: [Str; 4] = ["from (s)", "to (s)", "bytes", "bytes/s"]

// A cell is written eight bytes at a time, and may spill this far past its start.
const cell_room = 32

// Pieces are written about this many bytes at a time.
const write_bytes = 1 << 16

const zeros: u64 = 0x3030_3030_3030_3030

pub fn summary(answer: Answer, longest: Longest?) -> Text {
  all = answer.schedule.stretches
  row_count = if longest is some(limit) { cutting.count_pieces(all, limit) } else { all.count }
  frames = answer.tally.frame_count.with_noun("frame", "frames")
  """
    recording  {answer.tally.total_bytes} bytes in {frames}
    buffer     {answer.request.buffer} bytes
    delay      {seconds(answer.request.delay).without_trailing_zeros()} s
    stretches  {row_count}
    peak rate  {answer.schedule.peak.bytes_per_second()} bytes/s

    """
}

// Prints a row for each stretch or piece, with times counted from the start of sending. There may
// be millions, so the columns' widths come from the schedule's totals and not from the rows.
pub fn print_stretches(schedule: Schedule, longest: Longest?, write: fn([u8]) fails io.Error) {
  (start, end) = (schedule.stretches.start, schedule.stretches.end)
  length = seconds(end.time - start.time)
  widest = [length, length, "{end.bytes}", "{schedule.peak.bytes_per_second()}"]
  widths = List.filled_by(4, column => max(widest[column].size, stretch_headings[column].size))

  headings = List.filled_by(4, column => stretch_headings[column].pad_start(widths[column]))
  Stdout.write(headings.join("  ") + "\n")

  if longest is some(limit) {
    print_pieces(schedule.stretches, limit, widths, write)
    return
  }

  _ = cores.fold(
    schedule.stretches.pages,
    :in_order,
    (),
    page => format_page(page, start.time, widths),
    (edit _, take text) => Stdout.write(text),
  )
}

// The list may take days to print, so it matters that `write` fails once any output is lost.
fn print_pieces(all: Stretches, longest: Longest, widths: [Int], write: fn([u8]) fails io.Error) {
  require widths.size == 4

  var text = List.filled(write_bytes + row_size(widths) + cell_room, u8(0)), at: Size = 0
  cutting.each_piece(all, longest, (from, to) => {
    put_row(edit text, edit at, from, to, all.start.time, widths)
    if at >= write_bytes {
      write(text[..at])
      at = 0
    }
  })

  write(text[..at])
}

// A row has three gaps of two spaces, and a line feed.
fn row_size(widths: [Int]) -> Int { widths.sum() + 7 }

fn format_page(page: Page, origin: Int, widths: [Int]) -> List<u8> {
  require widths.size == 4
  claim result == rows_of(page, origin, widths, page.count)

  var text = List.filled(page.count * row_size(widths) + cell_room, u8(0))

  edit out = text[..]
  var at: Size = 0
  spec var done = 0
  page.each_stretch((from, to) => {
    put_row(edit out, edit at, from, to, origin, widths)
    spec done += 1
  })

  text.truncate(at)
  text
}

// The text of a page's first `count` rows.
spec fn rows_of(page: Page, origin: Int, widths: [Int], count: Int) -> [u8] {
  if count <= 0 { return [] }
  rows_of(page, origin, widths, count - 1)
    + row_of(page.corner(count - 1), page.corner(count), origin, widths)
}

spec fn row_of(from: Point, to: Point, origin: Int, widths: [Int]) -> [u8] {
  opaque
  [time_width, _, bytes_width, rate_width] = widths else return []
  bytes = to.bytes - from.bytes
  time_cell(from.time - origin, time_width)
    + time_cell(to.time - origin, 2 + time_width)
    + cell_of(bytes, 2 + bytes_width)
    + cell_of((bytes * 1_000_000).ceil_div(max(to.time - from.time, 1)), 2 + rate_width)
    + ['\n']
}

spec fn cell_of(number: Int, width: Int) -> [u8] {
  opaque
  repeated_byte(' ', width - signed_decimal(number).size) + signed_decimal(number)
}

spec fn time_cell(micros: Int, width: Int) -> [u8] {
  cell_of(micros / 1_000_000, width - 7)
    + ['.']
    + range_list(0, 6).map(i => digit_at(micros % 1_000_000, 5 - i))
}

// The digit that's so many places from the right.
spec fn digit_at(number: Int, place: Int) -> u8 {
  u8('0' + without_digits(number, place).floor_mod(10))
}

spec fn without_digits(number: Int, count: Int) -> Int {
  if count <= 0 { number } else { without_digits(number / 10, count - 1) }
}

inline fn put_row(
  edit out: [u8],
  edit at: Size,
  from: Point,
  to: Point,
  origin: Int,
  widths: [Int],
) {
  require widths.size == 4
  claim is_put(row_of(from, to, origin, widths), old out, old at, out, at)

  rate = from.rate_to(to)
  put_time(edit out, edit at, widths[0], from.time - origin)
  put_time(edit out, edit at, 2 + widths[0], to.time - origin)
  put_number(edit out, edit at, 2 + widths[2], rate.bytes)
  put_wide_number(edit out, edit at, 2 + widths[3], rate.bytes_per_second())
  out[at] = '\n'
  at += 1
}

inline fn put_time(edit out: [u8], edit at: Size, width: Size, micros: Int) {
  claim is_put(time_cell(micros, width), old out, old at, out, at)

  put_number(edit out, edit at, width - 7, micros / micros_per_second)
  out[at] = '.'
  put_last_bytes(edit out, at + 1, eight_digits(micros % micros_per_second) | zeros, 6)
  at += 7
}

// Puts a number at the right of `width` columns.
inline fn put_number(edit out: [u8], edit at: Size, width: Size, number: Int) {
  require width <= cell_room
  claim is_put(cell_of(number, width), old out, old at, out, at)

  var first = number, later_groups = 0
  while first >= 100_000_000 {
    invariant first == without_digits(number, 8 * later_groups) and first <= number
    invariant later_groups == 0 or (later_groups > 0 and first > 0)

    proof group_drops_eight(number, 8 * later_groups)
    first /= 100_000_000
    later_groups += 1
  }

  room = width - 8 * later_groups
  put_first_group(edit out, at, room, first)
  spec started = out
  at += width

  var rest = number
  for group in 0..later_groups {
    invariant rest == without_digits(number, 8 * group)
      and out.size == started.size
      and at <= out.size
    invariant every i in 0..old at + room { out[i] == started[i] }
    invariant every i in at - 8 * group..at { out[i] == digit_at(number, at - 1 - i) }

    proof group_drops_eight(number, 8 * group)
    put_last_bytes(edit out, at - 8 * group - 8, eight_digits(rest % 100_000_000) | zeros, 8)
    rest /= 100_000_000
  }

  proof groups_make_cell(out, old at, at, number, 8 * later_groups)
}

inline fn put_first_group(edit out: [u8], at: Size, room: Int, number: Int) {
  require room <= cell_room
  claim number >= 0 and room > 0 and without_digits(number, room) == 0
  claim at + cell_room <= out.size and every i in 0..at { out[i] == (old out)[i] }
  claim every i in at..at + room { out[i] == shown_at(number, at + room - 1 - i) }

  digits = eight_digits(number)
  blanks = leading_blanks(digits)
  if 8 - blanks > room { panic("a number is wider than its column") }
  proof blanks_are_leading_zeros(number, digits, blanks, room)
  out[at..at + cell_room].fill(' ')
  put_last_bytes(edit out, at + max(room - 8, 0), with_blanks(digits, blanks), min(room, 8))
  prove every i in at..at + room { out[i] == shown_at(number, at + room - 1 - i) } by {
    spec k = 8 - (at + room - i)
    if k >= 0 { digit_or_blank(byte_of(digits, k)) }
  }
}

// How many zeros come before the first other digit, or the last.
inline fn leading_blanks(digits: u64) -> Int {
  claim 0 <= result < 8 and (result == 7 or byte_of(digits, result) != 0)
  claim every k in 0..8 { k >= result or byte_of(digits, k) == 0 }

  (digits | 1 << 56).trailing_zeros() / 8
}

// A space differs from '0' by one bit.
inline fn with_blanks(digits: u64, count: Int) -> u64 {
  require 0 <= count < 8
  claim every k in 0..8 {
    byte_of(result, k) == (byte_of(digits, k) | '0') ^ if k < count { 0x10 } else { 0 }
  }

  (digits | zeros) ^ (0x1010_1010_1010_1010 & ((u64(1) << (8 * count)) - 1))
}

// It overwrites eight bytes, whatever the count.
inline fn put_last_bytes(edit out: [u8], at: Size, word: u64, count: Int) {
  require 0 < count <= 8
  claim at + 8 <= out.size
    and every i in at..at + count { out[i] == byte_of(word, 8 - count + i - at) }
  claim every i, byte in out { at <= i < at + 8 or byte == (old out)[i] }

  out.store_le64(at, word >> (8 * (8 - count)))
}

inline fn put_wide_number(edit out: [u8], edit at: Size, width: Size, number: i128) {
  claim is_put(cell_of(number, width), old out, old at, out, at)

  if number <= Int.max_value() {
    put_number(edit out, edit at, width, Int(number))
  } else {
    out[at..at + width].copy_from("{number}".pad_start(width))
    at += width
  }
}

// A digit in each byte, with the first in the lowest.
inline fn eight_digits(number: Int) -> u64 {
  require 0 <= number < 100_000_000
  claim every k in 0..8 { byte_of(result, k) == without_digits(number, 7 - k) % 10 }
  claim every k in 0..8 { byte_of(result | zeros, k) == digit_at(number, 7 - k) }

  digits = split_fours(u64(number / 10_000), u64(number % 10_000))
  proof fours_make_eight(number, digits)
  digits
}

// It halves the numbers twice, and divides all the parts at once by multiplying.
inline fn split_fours(high: u64, low: u64) -> u64 {
  require high < 10_000, low < 10_000
  claim are_four_digits(result, 0, high) and are_four_digits(result, 4, low) by bits

  fours = high | (low << 32)
  high_twos = ((fours * 10_486) >> 20) & 0x7f_0000_007f
  twos = high_twos | ((fours - high_twos * 100) << 16)
  tens = ((twos * 103) >> 10) & 0xf_000f_000f_000f
  tens | ((twos - tens * 10) << 8)
}

pub fn delays(needs: [Row]) -> Text {
  var rows: List<List<Text>> = [["delay (s)", "lowest peak (bytes/s)", "buffer needed (bytes)"]]
  for Row { delay, need } in needs {
    wait = seconds(delay).without_trailing_zeros()
    rows.push(match need {
      some(Need { peak, buffer }) => [wait, "{peak.bytes_per_second()}", "{buffer}"]
      none => [wait, "-", "-"]
    })
  }

  unicode.format_table(rows, [:right, :right, :right])
}

// The hardest run's times count from the first frame's.
pub fn links(measured: [Link], first_due: Int) -> Text {
  var rows: List<List<Text>> = [
    [
      "link (bytes/s)",
      "shortest delay (s)",
      "smallest buffer (bytes)",
      "hardest from (s)",
      "hardest to (s)",
    ],
  ]
  for each_link in measured {
    (from, to) = match each_link.hardest {
      some(run) => (seconds(run.from.time - first_due), seconds(run.to.time - first_due))
      none => ("-", "-")
    }

    rows.push([
      "{each_link.rate.bytes_per_second()}",
      seconds(Int(each_link.shortest_delay())),
      "{each_link.smallest_buffer()}",
      from,
      to,
    ])
  }

  unicode.format_table(rows, [:right, :right, :right, :right, :right])
}

pub fn misfit(reason: Misfit) -> Text {
  (slowest, why) = match reason {
    :delay_over_limit(slow) => (slow, "the delay would be over 10^12 seconds")
    :too_slow(slow, peak) => {
      wait = seconds(Int(slow.shortest_delay())).without_trailing_zeros()
      needs = "a delay of {wait} s and a buffer of {slow.smallest_buffer()} bytes"
      (slow, "it needs {needs}, or a link of {peak.bytes_per_second()} bytes/s")
    }
  }

  "no schedule fits {slowest.rate.bytes_per_second()} bytes/s: {why}"
}

fn seconds(micros: Int) -> Text {
  require micros >= 0

  "{micros / micros_per_second}.{(micros % micros_per_second).zero_pad(6)}"
}
