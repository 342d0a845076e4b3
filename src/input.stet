// Reads the input. Pieces of it are scanned on all cores, and then planned in order.
import cores
import io
import ./frame_list { BadLine }
import ./pieces { Stream }
import ./progress { Progress }
import ./scanner { Part, Reaches, Scanner }
import ./tally { BadFrame, Tally }

pub data BadInput { message: Text }

// How planning tells the cores that they may thin further. The answer doesn't depend on how soon
// they see a change.
type Notice { reaches: Reaches }
fn Notice.get(self) -> Reaches { @reaches }
fn Notice.set(edit self, reaches: Reaches) { @reaches = reaches }
locked port Latest = Notice { get, set }

pub fn read(path: Path?, take start: Progress) -> Progress fails BadInput {
  with Latest = Notice { reaches: start.reaches() } {
    read_any(path, start) catch e {
      fail if e is BadInput(problem) { problem } else { BadInput { message: "{e}" } }
    }
  }
}

fn read_any(path: Path?, take start: Progress) -> Progress {
  file = open_if_regular(path) else return read_stream(io.reader_or_stdin(path), start)
  if file.size() <= pieces.batch_bytes { return read_stream(file.into_reader(), start) }

  read_file(file, start)
}

fn open_if_regular(path: Path?) -> io.File? {
  name = path else return io.open_stdin()
  if io.stat(name)?.kind == :file { io.open(name) } else { none }
}

fn read_file(file: io.File, take start: Progress) -> Progress {
  cores.fold(
    pieces.ranges(file.size()),
    :in_order,
    start,
    range => (
      scan((edit scanning) => range.each_batch(file, text => scanning.add_lines(text))),
      range,
    ),
    (edit so_far, take scanned) => {
      var before = copy so_far.tally
      if not add(edit so_far, take scanned.0) {
        scanned.1.each_batch(file, text => check_lines(text, edit before))
        fail file.error(:changed)
      }
    },
  )
}

fn read_stream(take reader: io.Reader, take start: Progress) -> Progress {
  (done, _) = cores.fold_stream(
    Stream(reader),
    Stream.next_batch,
    :in_order,
    start,
    (take text) => (scan((edit scanning) => scanning.add_lines(text)), text),
    (edit so_far, take scanned) => {
      var before = copy so_far.tally
      if not add(edit so_far, take scanned.0) {
        check_lines(scanned.1, edit before)
        panic("a piece with no bad line was refused")
      }
    },
  )

  done
}

// Returns none if the piece has a bad line.
fn scan(feed: fn(edit Scanner) fails BadLine | BadFrame | io.Error) -> Part? fails io.Error {
  var scanning = Scanner(Latest.get())
  feed(edit scanning) catch e {
    if e is io.Error(reason) { fail reason }
    return none
  }

  scanning.finish()
}

// Returns false if the piece has a bad line, or can't follow those before it.
fn add(edit so_far: Progress, take scanned: Part?) -> Bool {
  part = take scanned else return false
  so_far.add(part) catch _ { return false }
  Latest.set(so_far.reaches())
  true
}

// Which line is the first bad one depends on what came before, so a refused piece is read again.
fn check_lines(text: [u8], edit before: Tally) fails BadInput {
  before.add_lines(text, (_, _) => {}) catch e {
    message = match e {
      BadLine(problem) => problem.message
      BadFrame(problem) => problem.message
    }

    fail BadInput { message: "line {before.line_count + 1}: {message}" }
  }
}
