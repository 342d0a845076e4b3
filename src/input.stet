// Reads the input. Parts of it are scanned on all cores, and then planned in order.
import cores
import io
import ./frame_list { BadLine }
import ./progress { Progress }
import ./scanner { Outlines, Part, Reaches, Scanner }
import ./splitting { FilePart, Stream }
import ./survey { Survey }
import ./tally { BadFrame, Tally }

pub data BadInput { message: Text }

// What takes the input's parts, in order.
pub trait Collector {
  totals(self) -> Tally
  allowed_reaches(self) -> Reaches
  collect(edit self, take part: Part) -> Outlines fails BadFrame
}

Progress is Collector {
  fn totals(self) -> Tally { @intake.tally }
  fn allowed_reaches(self) -> Reaches { @reaches() }
  fn collect(edit self, take part: Part) -> Outlines fails BadFrame { @add(part) }
}

Survey is Collector {
  fn totals(self) -> Tally { @intake.tally }
  fn allowed_reaches(self) -> Reaches { @reaches() }
  fn collect(edit self, take part: Part) -> Outlines fails BadFrame { @add(part) }
}

// The memory that a core needs for one part.
type Worker { scanning: Scanner = Scanner(), buffer: List<u8> = [] }

fn Worker.add_file_part(edit self, file: io.File, file_part: FilePart) {
  file_part.read_lines(file, edit @buffer, text => @scanning.add_lines(text))
}

// What a core made of a part, which is none if it has a bad line. `source` leads back to its text.
data Scanned<Source> { part: Part?, source: Source }

// What the cores share. Planning tells them through `reaches` that they may thin further, and the
// answer doesn't depend on how soon they see that. Memory is handed back here to be used again,
// since freeing it on one core and allocating it on another takes megabytes more.
type Depot { reaches: Reaches, workers: List<Box<Worker>> = [], spares: List<Outlines> = [] }
locked port Supplies = Depot { start_part, return_worker, return_spare }

fn Depot.start_part(edit self) -> (Box<Worker>?, Outlines?, Reaches) {
  (@workers.pop(), @spares.pop(), @reaches)
}

fn Depot.return_worker(edit self, take worker: Box<Worker>) { @workers.push(worker) }

fn Depot.return_spare(edit self, take spare: Outlines, reaches: Reaches) {
  @spares.push(spare)
  @reaches = reaches
}

pub fn read<T: Collector + Owned>(path: Path?, take start: T) -> T fails BadInput {
  with Supplies = Depot { reaches: start.allowed_reaches() } {
    read_any(path, start) catch e {
      fail if e is BadInput(problem) { problem } else { BadInput { message: "{e}" } }
    }
  }
}

fn read_any<T: Collector + Owned>(path: Path?, take start: T) -> T {
  file = open_if_regular(path) else return read_stream(io.reader_or_stdin(path), start)
  opened = file.stat()

  // A change can also make a good line look bad, and `File.fail_if_changed` would pass that on.
  done = read_file(file, opened.size, start) catch e {
    check_unchanged(file, opened)
    fail e
  }

  check_unchanged(file, opened)
  done
}

// Otherwise what was read could be partly one recording and partly another.
fn check_unchanged(file: io.File, opened: io.Stat) {
  if file.stat() != opened { fail file.error(:changed) }
}

fn open_if_regular(path: Path?) -> io.File? {
  name = path else return io.open_stdin()
  if io.stat(name)?.kind == :file { io.open(name) } else { none }
}

fn read_file<T: Collector + Owned>(file: io.File, size: Size, take start: T) -> T {
  if size <= splitting.read_bytes { return read_stream(file.reader(), start) }

  cores.fold(
    splitting.file_parts(size),
    :in_order,
    start,
    source => Scanned { part: scan((edit worker) => worker.add_file_part(file, source)), source },
    (edit so_far, take scanned) => scanned.add_or_go_back(edit so_far, (source, edit before) => {
      var buffer = List<u8>()
      source.read_lines(file, edit buffer, text => check_lines(text, edit before))
      fail file.error(:changed)
    }),
  )
}

fn read_stream<T: Collector + Owned>(take reader: io.Reader, take start: T) -> T {
  (done, _) = cores.fold_stream(
    Stream(reader),
    Stream.next_part,
    :in_order,
    start,
    (take text) => {
      Scanned { part: scan((edit worker) => worker.scanning.add_lines(text)), source: text }
    },
    (edit so_far, take scanned) => scanned.add_or_go_back(edit so_far, (text, edit before) => {
      check_lines(text, edit before)
      panic("a part with no bad line was refused")
    }),
  )

  done
}

// Returns none if the part has a bad line.
fn scan(feed: fn(edit Worker) fails BadLine | BadFrame | io.Error) -> Part? fails io.Error {
  (idle, spare, reaches) = Supplies.start_part()
  var worker = take idle else Box.of(Worker {})
  worker.scanning.start(reaches, take spare else Outlines {})
  feed(edit worker) catch e {
    if e is io.Error(reason) { fail reason }
    return none
  }

  part = worker.scanning.finish()
  Supplies.return_worker(worker)
  part
}

// A part is refused if it has a bad line, or can't follow those before it. Which line is the first
// bad one depends on what came before, so `go_back` then checks its text from the tally so far.
fn Scanned.add_or_go_back(
  take self,
  edit so_far: any Collector,
  go_back: fn(Source, edit Tally) -> never fails BadInput | io.Error,
) {
  var before = so_far.totals()
  Scanned { part: scanned_part, source } = take self
  part = take scanned_part else go_back(source, edit before)
  spare = so_far.collect(part) catch _ { go_back(source, edit before) }
  Supplies.return_spare(spare, so_far.allowed_reaches())
}

fn check_lines(text: [u8], edit before: Tally) fails BadInput {
  before.add_lines(text, (_, _) => {}) catch e {
    message = match e {
      BadLine(problem) => problem.message
      BadFrame(problem) => problem.message
    }

    fail BadInput { message: "line {before.line_count + 1}: {message}" }
  }
}
