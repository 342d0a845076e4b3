// Which line breaks end a line, and which make it bad.
import server/scenarios { CommandResult, run_command, write_file }
import ../main { with_tool }
import ./answers { lone_cr, other_break, refusal, wrong_fields }

const other_breaks: List<Text> = ["\u{b}", "\u{c}", "\u{85}", "\u{2028}", "\u{2029}"]

table Ending | bytes: Str {
  lf         | "\n"
  cr_lf      | "\r\n"
  cr         | "\r"
}

data Line { has_frame: Bool, blanks: u8, has_comment: Bool, ending: Ending }
type FewLines = List<Line> where it.size <= 8

fn Line.written(self) -> Text {
  frame = if @has_frame { "0 1" } else { "" }
  comment = if @has_comment { "# note" } else { "" }
  "{frame}{" ".repeat(@blanks)}{comment}{@ending.bytes}"
}

// Each line break, its bytes one by one, and their neighbors.
const scraps: List<List<u8>> = [
  [0x09],
  [0x0b],
  [0x0c],
  [0x0d],
  [0x0e],
  [0x1c],
  [0x80],
  [0x85],
  [0xa8],
  [0xa9],
  [0xc2],
  [0xe2],
  [0xc2, 0x84],
  [0xc2, 0x85],
  [0xc2, 0x86],
  [0xc3, 0x85],
  [0xe2, 0x80],
  [0xe2, 0x81, 0xa8],
  [0xe2, 0x80, 0xa7],
  [0xe2, 0x80, 0xa8],
  [0xe2, 0x80, 0xa9],
  [0xe2, 0x80, 0xaa],
  [0xe3, 0x80, 0xa8],
]

data Comment { padding: u8, picks: FewPicks }
type FewPicks = List<u8> where it.size <= 3
type FewComments = List<Comment> where 1 <= it.size <= 3

fn Comment.written(self) -> List<u8> {
  concat(["#", " ".repeat(@padding), @picks.flat_map(pick => scraps[pick % scraps.size])])
}

test "the last line may end in a carriage return, or in nothing" with scenarios {
  stdout = """
    from (s)    to (s)  bytes  bytes/s
    0.000000  3.000000  12100     4034

    recording  12100 bytes in 3 frames
    buffer     8000 bytes
    delay      1 s
    stretches  1
    peak rate  4034 bytes/s

    delay (s)  lowest peak (bytes/s)  buffer needed (bytes)
            1                   4034                   7967
            2                   3025                   8975

    """
  with_tool(() => {
    expect run_command("-b 8kB -c 2s", input: "0 100\n1 5000\n2 7000") == CommandResult { stdout }
    commented = "# lesson\r\n0 100 # first\r\n\r\n1 5000\r\n2 7000 # last\r"
    expect run_command("-b 2MB -c 2s", input: commented)
      == CommandResult { stdout: stdout.replace("8000 bytes", "2000000 bytes") }
  })
}

test "a carriage return alone makes its line bad, even in a comment" with scenarios {
  with_tool(() => {
    expect run_command("--buffer 1M", input: "0 100 # first\r1 5000\r2 7000\r") == lone_cr(1)
    write_file("parts", "0 100\n# part two\r1 5000\r2 7000\n3 50\n")
    expect run_command("parts --buffer 1M") == lone_cr(2)
    expect run_command("--buffer 1M", input: "0 100\r\n\r\n1 5000\r2 7000\r\n") == lone_cr(3)
    expect run_command("--buffer 1M", input: "1 100\n0 5000\n# part two\r2 7000\n")
      == refusal(2, "line 2: this frame is due earlier than the one before it")
  })
}

test "however lines end, every frame is planned or the input is refused" (lines: FewLines)
    with scenarios {
  text = lines.map(line => line.written()).join("")
  count = lines.count(line => line.has_frame)
  stray = text.replace("\r\n", "\n").trim_suffix("\r").cut('\r')
  with_tool(() => {
    outcome = run_command("-b 1M", input: text)
    write_file("frames", text)
    expect run_command("frames -b 1M") == outcome
    if stray is (earlier, some(_)) {
      expect outcome == lone_cr(earlier.count("\n") + 1)
    } else if count == 0 {
      expect outcome == refusal(2, "the input has no frames")
    } else {
      expect outcome.stdout.contains("recording  {count} bytes in {count} frame")
    }
  })
}

test "any other line break makes its line bad, even in a comment" with scenarios {
  with_tool(() => {
    for mark in other_breaks {
      expect run_command("-b 1M", input: "0 100 # a{mark}1 5000\n2 7\n") == other_break(1)
      write_file("frames", "0 100\n# part two{mark}1 5000\n2 7\n")
      expect run_command("frames --rate 32K") == other_break(2)
      write_file("frames", "0 100\n1 50 # end{mark}")
      expect run_command("frames -b 1M") == other_break(2)
      expect run_command(
        "-b 1M -s",
        input: "0 100\r\n\r\n1 50 # page{mark}2 5000\r\n3 7\r\nbad\r\n",
      ) == other_break(3)
    }
  })
}

test "only an earlier bad line, or a carriage return alone, is named before such a break"
    with scenarios {
  with_tool(() => {
    for mark in other_breaks {
      for line in ["x{mark}1 5000", "{mark}", "1{mark}5", "1 5{mark}\r", "-1 5 #{mark}"] {
        expect run_command("-b 1M", input: "0 100\n{line}\n2 7 #\r3 1\n") == other_break(2)
        expect run_command("-b 1M", input: "0 100\n{line}") == other_break(2)
      }

      expect run_command("-b 1M", input: "0 100 # a{mark}1 5000\r2 7\n") == lone_cr(1)
      expect run_command("-b 1M", input: "0 100 # a\r{mark}\n") == lone_cr(1)
      expect run_command("-b 1M", input: "0 100\nbad\n# a{mark}1 5000\n") == wrong_fields(2)
    }
  })
}

test "a comment can hold characters that share bytes with a line break" with scenarios {
  stdout = """
    from (s)    to (s)  bytes  bytes/s
    0.000000  2.000000   5100     2550
    2.000000  3.000000      7        7

    recording  5107 bytes in 3 frames
    buffer     1000000 bytes
    delay      1 s
    stretches  2
    peak rate  2550 bytes/s

    delay (s)  lowest peak (bytes/s)  buffer needed (bytes)
            1                   2550                   5000

    """
  with_tool(() => {
    commented = "# Åsa ą … \u{2027} ₨ ¨ ©\r\n0 100 # Å\n1 5000 #…\n2 7 # ₩"
    expect run_command("-b 1M -c 1s", input: commented) == CommandResult { stdout }
  })
}

test "a comment is refused exactly if it has a line break" (comments: FewComments, is_ended: Bool)
    with scenarios {
  lines = comments.map(comment => concat(["0 1 ", comment.written()]))
  text = concat([lines.join("\n"), if is_ended { "\n" } else { "" }])
  with_tool(() => {
    outcome = run_command("-b 1M", input: text)
    for i, line in lines {
      if line[..line.size - 1].has('\r') {
        expect outcome == lone_cr(i + 1)
        return
      }

      if other_breaks.any(mark => line.contains(mark)) {
        expect outcome == other_break(i + 1)
        return
      }
    }

    expect outcome == run_command("-b 1M", input: "0 1\n".repeat(lines.size))
  })
}
