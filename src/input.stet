// Reads the input. Pieces of it are scanned on all cores, and then planned in order.
import cores
import io
import streams
import system
import ./frame_list { BadLine }
import ./progress { Progress }
import ./scanner { Part, Reaches, Scanner }
import ./tally { BadFrame, Tally }

const byte_order_mark: [u8; 3] = [0xef, 0xbb, 0xbf]

// A batch of this size stays in a core's cache while it's parsed.
const batch_bytes = 1 << 16

pub data BadInput { message: Text }

type Source { reader: io.Reader, lines: streams.LineReader }

// How planning tells the cores that they may thin further. The answer doesn't depend on how soon
// they see a change.
type Notice { reaches: Reaches }
fn Notice.get(self) -> Reaches { @reaches }
fn Notice.set(edit self, reaches: Reaches) { @reaches = reaches }
locked port Latest = Notice { get, set }

pub fn read(path: Path?, take start: Progress) -> Progress fails BadInput {
  reader = io.reader_or_stdin(path) catch e { fail BadInput { message: "{e}" } }
  with Latest = Notice { reaches: start.reaches() } {
    (done, _) = cores.fold_stream(
      Source { reader, lines: streams.LineReader.new_batching(system.no_limit, batch_bytes) },
      Source.next_batch,
      :in_order,
      start,
      (take text) => (scan(text), text),
      (edit so_far, take scanned) => add(edit so_far, take scanned.0, scanned.1),
    )

    done
  }
}

fn Source.next_batch(edit self) -> List<u8>? fails BadInput {
  is_first = @lines.at == 0
  has_more = @lines.next(() => @reader.next()) catch e { fail BadInput { message: "{e}" } }
  if not has_more { return none }

  var text = @lines.take_line_with_ending()
  if is_first and text.starts_with(byte_order_mark) { text.remove_range(0, byte_order_mark.size) }
  text
}

// Returns none if the piece has a bad line.
fn scan(text: [u8]) -> Part? {
  var scanning = Scanner(Latest.get())
  scanning.add_lines(text) catch _ { return none }
  scanning.finish()
}

fn add(edit so_far: Progress, take scanned: Part?, text: [u8]) fails BadInput {
  before = so_far.tally
  part = take scanned else fail first_problem(text, before)
  so_far.add(part) catch _ { fail first_problem(text, before) }
  Latest.set(so_far.reaches())
}

// Which line is the first bad one depends on what came before the piece, so it's read again.
fn first_problem(text: [u8], before: Tally) -> BadInput {
  var good = before
  good.add_lines(text, (_, _) => {}) catch e {
    message = match e {
      BadLine(problem) => problem.message
      BadFrame(problem) => problem.message
    }

    return BadInput { message: "line {good.line_count + 1}: {message}" }
  }

  panic("a piece was refused for no reason")
}
