// Splits the input into parts, for the cores to share. A part is some whole lines.
import io
import tasks

const byte_order_mark: [u8; 3] = [0xef, 0xbb, 0xbf]

// About this much is read at a time, since it stays in a core's cache while it's parsed.
pub const read_bytes = 1 << 17

const shortest_part = 1 << 13
const longest_part = 1 << 20

// Reading this far past a part's end usually finishes its last line.
const overshoot = 128

// How long a line waits for others to fill its part. A bad one has to be reported within a second.
const longest_wait = 100ms

// Input that has to be read in order, such as a pipe.
pub type Stream { reader: io.Reader, unfinished_line: List<u8> = [] }

pub fn Stream.new(take reader: io.Reader) -> Stream { Stream { reader } }

// Waits for one whole line, however long that takes, and then only briefly for more.
pub fn Stream.next_part(edit self) -> List<u8>? {
  offset = @reader.position() - @unfinished_line.size
  var text = replace(edit @unfinished_line, [])
  text.reserve(2 * read_bytes)  // The last chunk usually goes past `read_bytes`.
  while @reader.next() is some(chunk) {
    text.extend(chunk)
    if chunk.has('\n') { break }
  }

  // Running out of time loses nothing. Any other failure comes again at the next read, once the
  // lines before it have been handed on.
  tasks.limit_waits(longest_wait, () => {
    while text.size < read_bytes and @reader.next() is some(chunk) { text.extend(chunk) }
  }) catch _ {}

  if text.is_empty() { return none }
  if text.find_last('\n') is some(last) { @unfinished_line = text.split_off(last + 1) }
  text.remove_range(0, mark_size(text, offset))
  text
}

// A part of a file, which a core reads for itself: the lines that start from `start` up to `end`.
pub data FilePart { start: Size, end: Size, file_size: Size }

// The first parts are short, since they can hardly be thinned until planning has seen some frames.
// So are the last, for the cores to finish together.
pub fn file_parts(file_size: Size) -> List<FilePart> {
  var all = List<FilePart>(), start: Size = 0
  while start < file_size {
    length = (min(start, file_size - start) / 8).clamp(shortest_part, longest_part)
    end = min(start + length, file_size)
    all.push(FilePart { start, end, file_size })
    start = end
  }

  all
}

// Visits the lines in order, a bufferful at a time.
pub fn FilePart.read_lines<E>(self, file: io.File, edit buffer: List<u8>, visit: fn([u8]) fails E)
    fails E | io.Error {
  buffer.grow_to(read_bytes, 0)

  // The line that has the byte before the part belongs to an earlier one.
  var at = max(@start - 1, 0), is_mid_line = @start > 0, stop = @end + overshoot
  while at < @end {
    size = min(buffer.size, min(stop, @file_size) - at)

    // The file is shorter than it was, so something else is using it, which is what `:busy` means.
    // If its size or time still shows the change, input.stet reports that instead.
    if file.read_at(at, edit buffer[..size]) < size { fail file.error(:busy) }
    text = buffer[..size]

    var from = mark_size(text, at)
    if is_mid_line {
      is_mid_line = not text.has('\n')
      from = min(text.find_or_end('\n') + 1, size)
    }

    if whole_lines(text, @end - at, at + size == @file_size) is some(to) {
      if from < to { visit(text[from..to]) }
      at += to
    } else if is_mid_line {
      at += size
    } else {
      stop = max(stop, at + 2 * size)
      buffer.grow_to(2 * size, 0)
    }
  }
}

// How much to skip of text that's this far into the input. Only its start can have the mark.
fn mark_size(text: [u8], offset: Int) -> Size {
  if offset == 0 and text.starts_with(byte_order_mark) { byte_order_mark.size } else { 0 }
}

// Where the whole lines end that start in the first `wanted` bytes. It's none if there are none.
fn whole_lines(text: [u8], wanted: Size, is_last: Bool) -> Size? {
  if wanted <= text.size and text[wanted - 1..].find('\n') is some(rest) { return wanted + rest }
  if is_last { text.size } else { (try text.find_last('\n')) + 1 }
}
