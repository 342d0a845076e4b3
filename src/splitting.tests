import system { FakeDisk, FakeStdin }

with Fs, Disk, FileInfo, FileControl = FakeDisk.new()

type Lengths = List<u8> where it.size <= 20

fn reads_of(text: Str, parts: [FilePart]) -> List<List<u8>> {
  io.save("frames", text)
  file = io.open("frames")
  var all = List<List<u8>>(), buffer = List<u8>()
  for part in parts { part.read_lines(file, edit buffer, lines => all.push(lines)) }

  all
}

fn expect_whole_lines(mark: Str, text: Str, length: Size) {
  file_size = mark.size + text.size
  parts = List.filled_by(file_size.ceil_div(length), i => FilePart {
    start: i * length,
    end: min((i + 1) * length, file_size),
    file_size,
  })

  all = reads_of(mark + text, parts)
  expect all.flatten() == text.bytes
  for i in 1..all.size { expect all[i - 1].ends_with("\n") and not all[i].is_empty() }
}

test "a file's parts have each line once, and whole" (lengths: Lengths, size: u8, has_mark: Bool) {
  text = lengths.map(length => "x".repeat(length)).join("\n")
  expect_whole_lines(if has_mark { "\u{feff}" } else { "" }, text, 1 + Int(size))
}

test "a line may be longer than a read or a part" {
  long = "x".repeat(3 * read_bytes)
  expect_whole_lines(
    each("", "\u{feff}"),
    "{long}\na\n{long}\n\n{long}",
    each(50_000, 150_000, 900_000),
  )
}

test "the parts cover the file" (size: u16, scale: u8) {
  var at = 0
  for part in file_parts(Int(size) * scale) {
    expect at == part.start < part.end
    at = part.end
  }

  expect at == Int(size) * scale
}

test "a file that has become shorter isn't taken as complete" {
  expect reads_of("0 1\n", file_parts(8)) fails io.Error { reason: :busy, .. }
}

test "a stream's parts have each line once, and whole, wherever it pauses"
    with Stdin = FakeStdin.new("") {
  long = "x".repeat(3 * read_bytes)
  text = "a\n{long}\n\u{feff}b\n{"c\n".repeat(read_bytes)}{long}"
  marked = concat([byte_order_mark, text])
  cut = each(1, 4, 5, 6, 200_000, long.size + 6, long.size + 7, 500_000, marked.size - 1)
  Stdin.after(1s, marked[..cut])
  Stdin.after(1m, marked[cut..])

  var stream = Stream(io.stdin()), all = List<List<u8>>()
  while stream.next_part() is some(part) { all.push(part) }
  expect all.flatten() == text.bytes
  for i in 1..all.size { expect all[i - 1].ends_with("\n") }
}

test "a read that fails is reported, after the whole lines that came before it"
    with Stdin = FakeStdin.new("0 1\n1 30") {
  var reader = io.stdin()
  _ = reader.fill(1)
  Stdin.read_into.answer_next(:failed(:other))

  var stream = Stream(reader)
  expect stream.next_part() == "0 1\n".bytes
  expect stream.next_part() fails io.Error { .. }
}
