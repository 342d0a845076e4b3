// What the command does when a read or a write fails, or its file changes.
import sim
import server/scenarios { CommandResult, run_command, start_command, write_file }
import ../main { with_tool }
import ./answers { refusal }

// Forty of these are more than is read at a time, so the cores read a file of them in parts.
fn padded_frames(count: Size, size_at: fn(Int) -> Int) -> Text {
  List.filled_by(count, i => "{i} {size_at(i)} # {"x".repeat(3400)}\n").join("")
}

fn changed_file() -> CommandResult { refusal(2, "\"frames\": it has changed since it was read") }

test "a reader that goes away ends the tool with 141" with scenarios {
  with_tool(() => {
    process = start_command("lesson -b 10K")
    process.close_output()
    expect process.wait_for_exit(1m) == 141
  })
}

test "a failed read or write never passes off part of a plan as the whole" with scenarios {
  set_time_limit(120s)
  lines = padded_frames(40, i => 1 + i * i % 7)
  with_tool(files: [("long", lines)], () => {
    whole = run_command("-b 9", input: lines)
    outcome = simulate(only: [:error, :slow], () => run_command("long -b 9"))
    expect whole.stdout.contains("in 40 frames")
    if outcome.stderr.starts_with("smooth: \"long\": ") {
      expect outcome.exit_code == 2 and outcome.stdout == ""
    } else if outcome.stderr.starts_with("smooth: the output is incomplete: ") {
      expect outcome.exit_code == 3 and whole.stdout.starts_with(outcome.stdout)
    } else {
      expect outcome == whole
    }
  })
}

test "a file that's rewritten while it's read isn't planned as a mix of both" with scenarios {
  (before, after) = (padded_frames(40, _ => 1), padded_frames(40, _ => 9))
  with_tool(files: [("frames", before)], () => {
    (outcome, _) = sim.pause_at_file_operation(
      10,
      1m,
      () => run_command("frames -b 9 -s"),
      _ => write_file("frames", after),
    )

    expect outcome == changed_file()
  })
}

test "whenever a file changes, the answer is for one version of it, or says that it changed"
    with scenarios {
  set_time_limit(120s)
  count = each(4, 40)
  before = padded_frames(count, _ => 1)
  after = each(
    padded_frames(count, _ => 9),
    padded_frames(count, _ => 10),
    padded_frames(count / 2, _ => 9),
    padded_frames(count + 1, _ => 1),
  )

  with_tool(() => {
    allowed = [before, after].map(text => run_command("-b 10", input: text)) + [changed_file()]
    for operation in 1..Int.max_value() {
      write_file("frames", before)
      (outcome, change) = sim.pause_at_file_operation(
        operation,
        1m,
        () => run_command("frames -b 10"),
        _ => write_file("frames", after),
      )

      // The run had ended, so no operation was left out.
      if change is none {
        expect outcome == allowed[0]
        break
      }

      expect allowed.has(outcome)
    }
  })
}
