// Reads a recording. Parsing takes longer than planning, so batches of lines are parsed on all
// cores, and then added to the recording in order.
import cores
import io
import streams
import system
import ./frame_list { BadLine, Frame }
import ./plain/recording { Recording }

const byte_order_mark: [u8; 3] = [0xef, 0xbb, 0xbf]

// A batch of this size stays in a core's cache while it's parsed.
const batch_bytes = 1 << 16

pub data BadInput { message: Text }

type Source { reader: io.Reader, lines: streams.LineReader }

// A batch's lines as far as its first bad one. A line that has no frame is none.
type Batch { lines: List<Frame?> = [], problem: BadLine? = none }

type Progress { recording: Recording, line_number: Size = 0 }

pub fn read_recording(path: Path?) -> Recording fails BadInput {
  reader = io.reader_or_stdin(path) catch e { fail BadInput { message: "{e}" } }
  (done, _) = cores.fold_stream(
    Source { reader, lines: streams.LineReader.new_batching(system.no_limit, batch_bytes) },
    Source.next_batch,
    :in_order,
    Progress { recording: Recording() },
    text => parse_batch(text),
    (edit progress, take batch) => progress.add(batch),
  )

  if done.recording.frame_count == 0 { fail BadInput { message: "the input has no frames" } }
  done.recording
}

fn Source.next_batch(edit self) -> List<u8>? fails BadInput {
  is_first = @lines.at == 0
  has_more = @lines.next(() => @reader.next()) catch e { fail BadInput { message: "{e}" } }
  if not has_more { return none }

  var text = @lines.take_line_with_ending()
  if is_first and text.starts_with(byte_order_mark) { text.remove_range(0, byte_order_mark.size) }
  text
}

fn parse_batch(text: [u8]) -> Batch {
  var batch = Batch {}
  for line in (text.strip_suffix("\n") else text).split('\n') {
    frame = frame_list.parse_line(line.strip_suffix("\r") else line) catch problem {
      batch.problem = problem
      break
    }

    batch.lines.push(frame)
  }

  batch
}

fn Progress.add(edit self, batch: Batch) fails BadInput {
  for line in batch.lines {
    @line_number += 1
    frame = line else continue
    @recording.add_frame(frame.due, frame.size) catch problem {
      fail bad_line(@line_number, problem.message)
    }
  }

  if batch.problem is some(problem) { fail bad_line(@line_number + 1, problem.message) }
}

fn bad_line(number: Int, problem: Str) -> BadInput {
  BadInput { message: "line {number}: {problem}" }
}
