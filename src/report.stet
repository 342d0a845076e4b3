// The wording and the layout of a plan, and of the reasons that there may be none.
import cores
import io
import unicode
import ./cells { cell_of, cell_room, is_put, put_number, put_time, put_wide_number, time_cell }
import ./cutting { Longest }
import ./delay_table { Need, Row }
import ./geometry { Point, micros_per_second }
import ./link { Link }
import ./planner { Impossible }
import ./progress { Answer }
import ./schedule { Schedule }
import ./stretches { Page, Stretches }
import ./survey { LinkAnswer, Misfit }

const stretch_headings: [Str; 4] = ["from (s)", "to (s)", "bytes", "bytes/s"]

// Pieces are written about this many bytes at a time.
const write_bytes = 1 << 16

// Whether the stretches are listed, and the longest that a row may last.
pub data Style { has_list: Bool, longest: Longest? }

pub fn print_plan(answer: Answer, style: Style, write: fn([u8]) fails io.Error) {
  if style.has_list {
    print_stretches(answer.schedule, style.longest, write)
    write("\n")
  }

  write(summary(answer, style.longest))
  write("\n")
  write(delays(answer.delays))
}

pub fn print_link_plan(answer: LinkAnswer, style: Style, write: fn([u8]) fails io.Error) {
  print_plan(answer.plan, style, write)
  write("\n")
  write(links(answer.links, answer.plan.tally.first_due))
}

fn summary(answer: Answer, longest: Longest?) -> Text {
  all = answer.schedule.stretches
  row_count = if longest is some(limit) { cutting.count_pieces(all, limit) } else { all.count }
  frames = answer.tally.frame_count.with_noun("frame", "frames")
  """
    recording  {answer.tally.total_bytes} bytes in {frames}
    buffer     {answer.request.buffer} bytes
    delay      {seconds(answer.request.delay).without_trailing_zeros()} s
    stretches  {row_count}
    peak rate  {answer.schedule.peak.bytes_per_second()} bytes/s

    """
}

fn delays(needs: [Row]) -> Text {
  var rows: List<List<Text>> = [["delay (s)", "lowest peak (bytes/s)", "buffer needed (bytes)"]]
  for Row { delay, need } in needs {
    wait = seconds(delay).without_trailing_zeros()
    rows.push(match need {
      some(Need { peak, buffer }) => [wait, "{peak.bytes_per_second()}", "{buffer}"]
      none => [wait, "-", "-"]
    })
  }

  unicode.format_table(rows, [:right, :right, :right])
}

// The hardest run's times count from the first frame's.
fn links(measured: [Link], first_due: Int) -> Text {
  var rows: List<List<Text>> = [
    [
      "link (bytes/s)",
      "shortest delay (s)",
      "smallest buffer (bytes)",
      "hardest from (s)",
      "hardest to (s)",
    ],
  ]
  for each_link in measured {
    (from, to) = match each_link.hardest {
      some(run) => (seconds(run.from.time - first_due), seconds(run.to.time - first_due))
      none => ("-", "-")
    }

    rows.push([
      "{each_link.rate.bytes_per_second()}",
      seconds(Int(each_link.shortest_delay())),
      "{each_link.smallest_buffer()}",
      from,
      to,
    ])
  }

  unicode.format_table(rows, [:right, :right, :right, :right, :right])
}

pub fn impossible(reason: Impossible) -> Text {
  why = match reason {
    :no_time_to_start => "bytes are due at the start, so --delay can't be 0"
    :buffer_too_small(needed) => "the buffer has to hold at least {needed} bytes"
  }

  "no schedule exists: {why}"
}

pub fn misfit(reason: Misfit) -> Text {
  (slowest, why) = match reason {
    :delay_over_limit(slow) => (slow, "the delay would be over 10^12 seconds")
    :too_slow(slow, peak) => {
      wait = seconds(Int(slow.shortest_delay())).without_trailing_zeros()
      needs = "a delay of {wait} s and a buffer of {slow.smallest_buffer()} bytes"
      (slow, "it needs {needs}, or a link of {peak.bytes_per_second()} bytes/s")
    }
  }

  "no schedule fits {slowest.rate.bytes_per_second()} bytes/s: {why}"
}

fn seconds(micros: Int) -> Text {
  require micros >= 0

  "{micros / micros_per_second}.{(micros % micros_per_second).zero_pad(6)}"
}

// Prints a row for each stretch or piece, with times counted from the start of sending. There may
// be millions, so the columns' widths come from the schedule's totals and not from the rows.
fn print_stretches(schedule: Schedule, longest: Longest?, write: fn([u8]) fails io.Error) {
  (start, end) = (schedule.stretches.start, schedule.stretches.end)
  length = seconds(end.time - start.time)
  widest = [length, length, "{end.bytes}", "{schedule.peak.bytes_per_second()}"]
  widths = List.filled_by(4, column => max(widest[column].size, stretch_headings[column].size))

  headings = List.filled_by(4, column => stretch_headings[column].pad_start(widths[column]))
  write(headings.join("  ") + "\n")

  if longest is some(limit) {
    print_pieces(schedule.stretches, limit, widths, write)
    return
  }

  // A page may be printed from any core, and `write` only works on this one. It goes to the same
  // stream, so the order is kept, and `io.with_stdout` still fails if a page is lost.
  _ = cores.fold(
    schedule.stretches.pages,
    :in_order,
    (),
    page => format_page(page, start.time, widths),
    (edit _, take text) => Stdout.write(text),
  )
}

// The list may take days to print, so it matters that `write` fails once any output is lost.
fn print_pieces(all: Stretches, longest: Longest, widths: [Int], write: fn([u8]) fails io.Error) {
  require widths.size == 4

  var text = List.filled(write_bytes + row_size(widths) + cell_room, u8(0)), at: Size = 0
  cutting.each_piece(all, longest, (from, to) => {
    put_row(edit text, edit at, from, to, all.start.time, widths)
    if at >= write_bytes {
      write(text[..at])
      at = 0
    }
  })

  write(text[..at])
}

// A row has three gaps of two spaces, and a line feed.
fn row_size(widths: [Int]) -> Int { widths.sum() + 7 }

fn format_page(page: Page, origin: Int, widths: [Int]) -> List<u8> {
  require widths.size == 4
  claim result == rows_of(page, origin, widths, page.count)

  var text = List.filled(page.count * row_size(widths) + cell_room, u8(0))

  edit out = text[..]
  var at: Size = 0
  spec var done = 0
  page.each_stretch((from, to) => {
    put_row(edit out, edit at, from, to, origin, widths)
    spec done += 1
  })

  text.truncate(at)
  text
}

// The text of a page's first `count` rows.
spec fn rows_of(page: Page, origin: Int, widths: [Int], count: Int) -> [u8] {
  if count <= 0 { return [] }
  rows_of(page, origin, widths, count - 1)
    + row_of(page.corner(count - 1), page.corner(count), origin, widths)
}

spec fn row_of(from: Point, to: Point, origin: Int, widths: [Int]) -> [u8] {
  opaque
  [time_width, _, bytes_width, rate_width] = widths else return []
  bytes = to.bytes - from.bytes
  time_cell(from.time - origin, time_width)
    + time_cell(to.time - origin, 2 + time_width)
    + cell_of(bytes, 2 + bytes_width)
    + cell_of((bytes * 1_000_000).ceil_div(max(to.time - from.time, 1)), 2 + rate_width)
    + ['\n']
}

inline fn put_row(
  edit out: [u8],
  edit at: Size,
  from: Point,
  to: Point,
  origin: Int,
  widths: [Int],
) {
  require widths.size == 4
  claim is_put(row_of(from, to, origin, widths), old out, old at, out, at)

  rate = from.rate_to(to)
  put_time(edit out, edit at, widths[0], from.time - origin)
  put_time(edit out, edit at, 2 + widths[0], to.time - origin)
  put_number(edit out, edit at, 2 + widths[2], rate.bytes)
  put_wide_number(edit out, edit at, 2 + widths[3], rate.bytes_per_second())
  out[at] = '\n'
  at += 1
}
