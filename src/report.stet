// What the command prints.
import unicode
import ./delay_table { Need, Row }
import ./geometry { micros_per_second }
import ./progress { Answer, Request }
import ./schedule { Schedule }

const stretch_headings: [Str; 4] = ["from (s)", "to (s)", "bytes", "bytes/s"]

pub fn summary(request: Request, answer: Answer) -> Text {
  frames = answer.tally.frame_count.with_noun("frame", "frames")
  """
    recording  {answer.tally.total_bytes} bytes in {frames}
    buffer     {request.buffer} bytes
    delay      {seconds(request.delay).without_trailing_zeros()} s
    stretches  {answer.schedule.corners.size - 1}
    peak rate  {answer.schedule.peak.bytes_per_second()} bytes/s

    """
}

// Writes a row for each stretch, with times counted from the start of sending. There may be
// millions, so the columns' widths come from the schedule's totals and not from the rows.
pub fn write_stretches<E>(schedule: Schedule, write: fn([u8]) fails E) {
  corners = schedule.corners
  start = corners[0]
  end = corners[corners.size - 1]
  length = seconds(end.time - start.time)
  widest = [length, length, "{end.bytes}", "{schedule.peak.bytes_per_second()}"]
  widths = List.filled_by(4, column => max(widest[column].size, stretch_headings[column].size))

  headings = List.filled_by(4, column => stretch_headings[column].pad_start(widths[column]))
  write(headings.join("  ") + "\n")

  var row = List<u8>()
  for i in 1..corners.size {
    (from, to) = (corners[i - 1], corners[i])
    rate = from.rate_to(to)
    row.clear()
    add_cell(edit row, widths[0], from.time - start.time, places: 6)
    add_cell(edit row, 2 + widths[1], to.time - start.time, places: 6)
    add_cell(edit row, 2 + widths[2], rate.bytes)
    add_wide_cell(edit row, 2 + widths[3], rate.bytes_per_second())
    row.push('\n')
    write(row)
  }
}

// Adds a number at the right of `width` columns, with a point before its last `places` digits.
inline fn add_cell(edit row: List<u8>, width: Size, number: Int, places: Size = 0) {
  row.grow_by(width, ' ')
  var rest = u64(number), written = 0
  while rest > 0 or written <= places + Int(places > 0) {
    written += 1
    if places > 0 and written == places + 1 {
      row[row.size - written] = '.'
    } else {
      row[row.size - written] = '0' + u8(rest % 10)
      rest /= 10
    }
  }
}

fn add_wide_cell(edit row: List<u8>, width: Size, number: i128) {
  if number <= Int.max_value() {
    add_cell(edit row, width, Int(number))
  } else {
    row.extend("{number}".pad_start(width))
  }
}

pub fn delays(needs: [Row]) -> Text {
  var rows: List<List<Text>> = [["delay (s)", "lowest peak (bytes/s)", "buffer needed (bytes)"]]
  for Row { delay, need } in needs {
    wait = seconds(delay).without_trailing_zeros()
    rows.push(match need {
      some(Need { peak, buffer }) => [wait, "{peak.bytes_per_second()}", "{buffer}"]
      none => [wait, "-", "-"]
    })
  }

  unicode.format_table(rows, [:right, :right, :right])
}

fn seconds(micros: Int) -> Text {
  require micros >= 0

  "{micros / micros_per_second}.{(micros % micros_per_second).zero_pad(6)}"
}
