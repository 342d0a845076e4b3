// What the command prints.
import unicode
import ./corridor { Corridor }
import ./geometry { Delay, micros_per_second }
import ./recording { Recording }
import ./schedule { Schedule }
import ./startup { Need }

const stretch_headings: [Str; 4] = ["from (s)", "to (s)", "bytes", "bytes/s"]

pub fn summary(recording: Recording, delay: Delay, corridor: Corridor, schedule: Schedule) -> Text {
  frames = recording.frame_count.with_noun("frame", "frames")
  """
    recording  {recording.total_bytes()} bytes in {frames}
    buffer     {corridor.buffer} bytes
    delay      {seconds(delay).without_trailing_zeros()} s
    stretches  {schedule.corners.size - 1}
    peak rate  {schedule.peak.bytes_per_second()} bytes/s

    """
}

// Writes a row for each stretch, with times counted from the start of sending. There may be
// millions, so the columns' widths come from the schedule's totals and not from the rows.
pub fn write_stretches<E>(schedule: Schedule, write: fn([u8]) fails E) {
  corners = schedule.corners
  start = corners[0]
  end = corners[corners.size - 1]
  length = seconds(end.time - start.time)
  widest = [length, length, "{end.bytes}", "{schedule.peak.bytes_per_second()}"]
  widths = List.filled_by(4, column => max(widest[column].size, stretch_headings[column].size))

  write(row(stretch_headings, widths))
  for i in 1..corners.size {
    (from, to) = (corners[i - 1], corners[i])
    rate = from.rate_to(to)
    (begins, ends) = (seconds(from.time - start.time), seconds(to.time - start.time))
    write(row([begins, ends, "{rate.bytes}", "{rate.bytes_per_second()}"], widths))
  }
}

pub fn delay_table(needs: [(Delay, Need?)]) -> Text {
  var rows: List<List<Text>> = [["delay (s)", "lowest peak (bytes/s)", "buffer needed (bytes)"]]
  for (delay, need) in needs {
    wait = seconds(delay).without_trailing_zeros()
    rows.push(match need {
      some(Need { peak, buffer }) => [wait, "{peak.bytes_per_second()}", "{buffer}"]
      none => [wait, "-", "-"]
    })
  }

  unicode.format_table(rows, [:right, :right, :right])
}

fn row(cells: [Str], widths: [Int]) -> Text {
  List.filled_by(cells.size, column => cells[column].pad_start(widths[column])).join("  ") + "\n"
}

fn seconds(micros: Int) -> Text {
  require micros >= 0

  "{micros / micros_per_second}.{(micros % micros_per_second).zero_pad(6)}"
}
