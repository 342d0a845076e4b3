// The command: reads a list of frames, plans their sending, and prints the plan.
import cli
import io
import settings
import system
import ./geometry { ByteCount, Delay }
import ./input
import ./planner
import ./progress { Progress, Request }
import ./report

const usual_delays: List<StartupDelay> = [500ms, 1s, 2s, 5s, 10s, 30s]

type StartupDelay = Duration
  where 0 <= it.micros() <= geometry.max_micros, "has to be from 0 to 10^12 seconds"

// Finds the steadiest schedule for sending a recording through a player's buffer. Each line of the
// input has a frame's due time in seconds and its size in bytes, as in "0.04 1500".
data Options {
  file: cli.FileOrDash?,        // the frames (standard input if it's left out)
  buffer: Text,                 // the player's buffer in bytes, such as 65536, 500K or 2MiB
  delay: StartupDelay = 1s,     // how long before the first frame sending starts
  compare: List<StartupDelay>,  // a delay to list the needed buffer for, in place of 0.5s to 30s
  summary: Bool,                // leave out the list of stretches
}

Options is cli.Cli {
  file as "FILE",
  buffer as "-b --buffer SIZE",
  delay as "-d --delay TIME",
  compare as "-c --compare TIME",
  summary as "-s --summary"
}

type Failure = no_schedule(planner.Impossible) | bad_input(Text)

fn parse_buffer(text: Str) -> ByteCount fails Failure {
  if text.ends_with("b") {
    fail Failure.bad_input(
      `--buffer is in bytes, and "b" could mean bits: write "B" for bytes, and divide bits by 8`
    )
  }

  if settings.SizeBase.decimal.parse_size(text) is some(size) and size <= geometry.max_bytes {
    return size
  }

  fail Failure.bad_input("--buffer has to be a size such as 65536 or 2MiB, up to 10^18 bytes")
}

fn compared_delays(options: Options) -> List<Delay> {
  delays = if options.compare.is_empty() { usual_delays } else { options.compare }
  delays.map(delay => Delay(delay.micros()))
}

fn run(options: Options) fails Failure | io.Error {
  buffer = parse_buffer(options.buffer)
  request = Request(buffer, options.delay.micros(), compared_delays(options))
  done = input.read(options.file?.path(), Progress(request)) catch e {
    fail Failure.bad_input(e.message)
  }

  outcome = done.finish() catch reason { fail Failure.no_schedule(reason) }
  answer = take outcome else fail Failure.bad_input("the input has no frames")

  io.with_stdout(write => {
    if not options.summary {
      report.print_stretches(answer.schedule)
      write("\n")
    }

    write(report.summary(answer))
    write("\n")
    write(report.delays(answer.delays))
  })
}

fn report_error(exit_code: u8, message: Str) -> u8 {
  io.report(exit_code, "smooth: {system.unquoted_line(message)}")
}

fn main() -> u8 {
  options = cli.read<Options>("smooth") catch e { return cli.report(e) }
  run(options) catch e {
    return match e {
      Failure(:no_schedule(:no_time_to_start)) =>
        report_error(1, "no schedule exists: bytes are due at the start, so --delay can't be 0")
      Failure(:no_schedule(:buffer_too_small(needed))) =>
        report_error(1, "no schedule exists: the buffer has to hold at least {needed} bytes")
      Failure(:bad_input(message)) => report_error(2, message)
      io.Error(reason) => report_error(3, "the output is incomplete: {reason}")
    }
  }

  0
}
