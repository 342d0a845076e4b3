// What the command's tests expect it to answer, and how they read its tables.
import server/scenarios { CommandResult }

pub fn refusal(exit_code: u8, message: Str) -> CommandResult {
  CommandResult { exit_code, stderr: "smooth: {message}\n" }
}

pub fn could_be_bits() -> CommandResult {
  refusal(
    2,
    `--buffer is in bytes, and "b" could mean bits: write "B" for bytes, and divide bits by 8`,
  )
}

pub fn wrong_fields(line: Int) -> CommandResult {
  refusal(2, "line {line}: expected a due time and a size, as in \"0.04 1500\"")
}

pub fn lone_cr(line: Int) -> CommandResult {
  refusal(2, "line {line}: a carriage return alone doesn't end a line")
}

pub fn other_break(line: Int) -> CommandResult {
  refusal(2, "line {line}: only LF or CR LF can end a line")
}

// The numbers in each row of a table. Times have six places, so they come out in microseconds.
pub fn numbers_in(rows: Str) -> List<List<Int>> {
  rows.replace(".", "").lines()[1..].map(row => row.words().filter_map(word => word.to_int()))
}

pub fn last_row(outcome: CommandResult) -> Text {
  (outcome.stdout.lines().last() else "").words().list().join(" ")
}
