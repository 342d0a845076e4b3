import ./samples

test parse_line {
  "0 0"                    => Frame { due: 0, size: 0 }
  "0.04 1500"              => Frame { due: 40_000, size: 1500 }
  "-0.066733,12"           => Frame { due: -66_733, size: 12 }
  " \t7 , 08  # key frame" => Frame { due: 7_000_000, size: 8 }
  "1.000001000\t3#"        => Frame { due: 1_000_001, size: 3 }
  ""                       => none
  "  # 1 2"                => none
}

test "the largest numbers are read, and one more is refused" {
  expect parse_line("-1000000000000 1000000000000000000")
    == Frame { due: -geometry.max_micros, size: geometry.max_bytes }
  expect parse_line(each("1000000000000.000001 1", "99999999999999999999 1")) fails :bad_time
  expect parse_line(each("1 1000000000000000001", "1 99999999999999999999")) fails :bad_size
}

test "a bad line says what's wrong with it" {
  for line in ["1", "1,", "1 2 3", "1,,2", "1 # 2", "0,04 1500"] {
    expect parse_line(line) fails :wrong_fields
  }

  for line in ["N/A,2", ",2", "- 2", "--1 2", "1. 2", ".5 2", "1.2.3 4", "1e3 2", "1.000000s 2"] {
    expect parse_line(line) fails :bad_time
  }

  for line in ["1 -2", "1 2.0", "1 2K"] { expect parse_line(line) fails :bad_size }
  expect parse_line("0.0333333 2") fails :too_precise
}

test "any frame reads back from its line" (frame: Frame) {
  sample = samples.Frame { due: frame.due, size: frame.size }
  line = samples.line_of(sample, separator: " ", ending: "")
  expect parse_line(line) == frame

  (due, _) = line.cut(' ')
  expect parse_line("{due.without_trailing_zeros()},{frame.size}") == frame
}
