// What the command prints.
import cores
import unicode
import ./delay_table { Need, Row }
import ./geometry { micros_per_second }
import ./progress { Answer }
import ./schedule { Schedule }
import ./stretches { Page }

const stretch_headings: [Str; 4] = ["from (s)", "to (s)", "bytes", "bytes/s"]

// A cell is written eight bytes at a time, and may spill this far past its start.
const cell_room = 32

const zeros: u64 = 0x3030_3030_3030_3030

pub fn summary(answer: Answer) -> Text {
  frames = answer.tally.frame_count.with_noun("frame", "frames")
  """
    recording  {answer.tally.total_bytes} bytes in {frames}
    buffer     {answer.request.buffer} bytes
    delay      {seconds(answer.request.delay).without_trailing_zeros()} s
    stretches  {answer.schedule.stretches.count}
    peak rate  {answer.schedule.peak.bytes_per_second()} bytes/s

    """
}

// Prints a row for each stretch, with times counted from the start of sending. There may be
// millions, so the columns' widths come from the schedule's totals and not from the rows.
pub fn print_stretches(schedule: Schedule) {
  (start, end) = (schedule.stretches.start, schedule.stretches.end)
  length = seconds(end.time - start.time)
  widest = [length, length, "{end.bytes}", "{schedule.peak.bytes_per_second()}"]
  widths = List.filled_by(4, column => max(widest[column].size, stretch_headings[column].size))

  headings = List.filled_by(4, column => stretch_headings[column].pad_start(widths[column]))
  Stdout.write(headings.join("  ") + "\n")

  _ = cores.fold(
    schedule.stretches.pages,
    :in_order,
    (),
    page => format_page(page, start.time, widths),
    (edit _, take text) => Stdout.write(text),
  )
}

fn format_page(page: Page, origin: Int, widths: [Int]) -> List<u8> {
  (time_width, bytes_width, rate_width) = (widths[0], 2 + widths[2], 2 + widths[3])
  var text = List.filled(page.count * (widths.sum() + 7) + cell_room, u8(0))

  edit out = text[..]
  var at: Size = 0
  page.each_stretch((from, to) => {
    rate = from.rate_to(to)
    put_time(edit out, edit at, time_width, from.time - origin)
    put_time(edit out, edit at, 2 + time_width, to.time - origin)
    put_number(edit out, edit at, bytes_width, rate.bytes)
    put_wide_number(edit out, edit at, rate_width, rate.bytes_per_second())
    out[at] = '\n'
    at += 1
  })

  text.truncate(at)
  text
}

inline fn put_time(edit out: [u8], edit at: Size, width: Size, micros: Int) {
  put_number(edit out, edit at, width - 7, micros / micros_per_second)
  out[at] = '.'
  out.store_le64(at + 1, (eight_digits(micros % micros_per_second) | zeros) >> 16)
  at += 7
}

// Puts a number at the right of `width` columns.
inline fn put_number(edit out: [u8], edit at: Size, width: Size, number: Int) {
  var first = number, later_groups = 0
  while first >= 100_000_000 {
    first /= 100_000_000
    later_groups += 1
  }

  // A space differs from '0' by one bit.
  digits = eight_digits(first)
  blank_bits = (digits | 1 << 56).trailing_zeros() & 56
  word = (digits | zeros) ^ (0x1010_1010_1010_1010 & ((u64(1) << blank_bits) - 1))
  room = width - 8 * later_groups
  out[at..at + cell_room].fill(' ')
  out.store_le64(at + max(room - 8, 0), word >> (8 * max(8 - room, 0)))
  at += width

  var rest = number
  for group in 1..=later_groups {
    out.store_le64(at - 8 * group, eight_digits(rest % 100_000_000) | zeros)
    rest /= 100_000_000
  }
}

inline fn put_wide_number(edit out: [u8], edit at: Size, width: Size, number: i128) {
  if number <= Int.max_value() {
    put_number(edit out, edit at, width, Int(number))
  } else {
    out[at..at + width].copy_from("{number}".pad_start(width))
    at += width
  }
}

// A digit in each byte, with the first in the lowest. It halves the number three times, and divides
// all the parts at once by multiplying.
inline fn eight_digits(number: Int) -> u64 {
  require 0 <= number < 100_000_000

  fours = u64(number / 10_000) | (u64(number % 10_000) << 32)
  high_twos = ((fours * 10_486) >> 20) & 0x7f_0000_007f
  twos = high_twos | ((fours - high_twos * 100) << 16)
  tens = ((twos * 103) >> 10) & 0xf_000f_000f_000f
  tens | ((twos - tens * 10) << 8)
}

pub fn delays(needs: [Row]) -> Text {
  var rows: List<List<Text>> = [["delay (s)", "lowest peak (bytes/s)", "buffer needed (bytes)"]]
  for Row { delay, need } in needs {
    wait = seconds(delay).without_trailing_zeros()
    rows.push(match need {
      some(Need { peak, buffer }) => [wait, "{peak.bytes_per_second()}", "{buffer}"]
      none => [wait, "-", "-"]
    })
  }

  unicode.format_table(rows, [:right, :right, :right])
}

fn seconds(micros: Int) -> Text {
  require micros >= 0

  "{micros / micros_per_second}.{(micros % micros_per_second).zero_pad(6)}"
}
