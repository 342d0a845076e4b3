// The command: reads a list of frames, plans their sending, and prints the plan.
import cli
import io
import settings
import system
import ./cutting { Longest }
import ./geometry { ByteCount, Delay }
import ./input
import ./link { BytesPerSecond }
import ./planner { Impossible }
import ./progress { Answer, Progress, Request }
import ./report
import ./survey { LinkAnswer, LinkRequest, Misfit, Survey }

const default_delay: StartupDelay = 1s
const usual_delays: List<StartupDelay> = [500ms, 1s, 2s, 5s, 10s, 30s]

type StartupDelay = Duration
  where 0 <= it.micros() <= geometry.max_micros, "has to be from 0 to 10^12 seconds"

type LongestTime = Duration
  where Longest.of(it.micros()) is not none, "has to be a whole number of seconds, from 1 to 10^12"

// Finds the steadiest schedule for sending a recording through a player's buffer. Each line of the
// input has a frame's due time in seconds and its size in bytes, as in "0.04 1500".
// With --rate, the plan has to fit the slowest link, and the buffer and the delay default to the
// least that do. Without it, --buffer is required, and the delay is 1s by default.
data Options {
  file: cli.FileOrDash?,        // the frames (standard input if it's left out)
  buffer: Text?,                // the player's buffer in bytes, such as 65536, 500K or 2MiB
  delay: StartupDelay?,         // how long before the first frame sending starts
  rate: List<Text>,             // what a link carries in a second, such as 32K or 256kbit
  compare: List<StartupDelay>,  // a delay to list the needed buffer for, in place of 0.5s to 30s
  longest: LongestTime?,        // cut stretches that last longer than this, in whole seconds
  summary: Bool,                // leave out the list of stretches
} where buffer is not none or not rate.is_empty(), "--buffer is needed"

Options is cli.Cli {
  file as "FILE",
  buffer as "-b --buffer SIZE",
  delay as "-d --delay TIME",
  rate as "-r --rate RATE",
  compare as "-c --compare TIME",
  longest as "-l --longest TIME",
  summary as "-s --summary"
}

type Failure = no_schedule(Impossible) | no_fit(Misfit) | bad_input(Text)

fn parse_buffer(text: Str) -> ByteCount fails Failure {
  if text.ends_with("b") {
    fail Failure.bad_input(
      `--buffer is in bytes, and "b" could mean bits: write "B" for bytes, and divide bits by 8`
    )
  }

  if settings.SizeBase.decimal.parse_size(text) is some(size) and size <= geometry.max_bytes {
    return size
  }

  fail Failure.bad_input("--buffer has to be a size such as 65536 or 2MiB, up to 10^18 bytes")
}

fn parse_rate(text: Str) -> BytesPerSecond fails Failure {
  bytes = if text.strip_suffix("bit") is some(amount) {
    settings.SizeBase.decimal.parse_size("{amount}B").map(bits => bits / 8)
  } else {
    settings.SizeBase.decimal.parse_size(text)
  }

  if not text.ends_with("b") and bytes is some(count) and BytesPerSecond.of(count) is some(rate) {
    return rate
  }

  fail Failure.bad_input(
    "--rate has to be in bytes, such as 32K, or bits, such as 256kbit, and come to between 1 and 10^18 bytes a second"
  )
}

fn compared_delays(options: Options) -> List<Delay> {
  delays = if options.compare.is_empty() { usual_delays } else { options.compare }
  delays.map(delay => Delay(delay.micros()))
}

fn run(options: Options) fails Failure | io.Error {
  buffer = options.buffer.map(text => parse_buffer(text))
  if options.rate.is_empty() {
    answer = plan_for_buffer(options, buffer else panic("the options have a buffer or a rate"))
    io.with_stdout(write => print_plan(answer, options, write))
  } else {
    answer = plan_for_links(options, buffer)
    io.with_stdout(write => {
      print_plan(answer.plan, options, write)
      write("\n")
      write(report.links(answer.links, answer.plan.tally.first_due))
    })
  }
}

fn plan_for_buffer(options: Options, buffer: ByteCount) -> Answer fails Failure {
  request = Request(buffer, (options.delay else default_delay).micros(), compared_delays(options))
  done = read_input(options, Progress(request))
  outcome = done.finish() catch reason { fail Failure.no_schedule(reason) }
  take outcome else fail no_frames()
}

fn plan_for_links(options: Options, buffer: ByteCount?) -> LinkAnswer fails Failure {
  var rates = options.rate.map(text => parse_rate(text))
  rates.sort()
  rates.dedup()
  delay = options.delay.map(given => Delay(given.micros()))
  request = LinkRequest { rates, buffer, delay, compared: compared_delays(options) }
  done = read_input(options, Survey(request))
  outcome = done.finish() catch e {
    fail match e {
      Impossible(reason) => Failure.no_schedule(reason)
      Misfit(reason) => Failure.no_fit(reason)
    }
  }

  take outcome else fail no_frames()
}

fn read_input<T: input.Collector + Owned>(options: Options, take start: T) -> T fails Failure {
  input.read(options.file?.path(), start) catch e { fail Failure.bad_input(e.message) }
}

fn no_frames() -> Failure { :bad_input("the input has no frames") }

fn print_plan(answer: Answer, options: Options, write: fn([u8]) fails io.Error) {
  longest = options.longest.map(given => Longest(given.micros()))
  if not options.summary {
    report.print_stretches(answer.schedule, longest, write)
    write("\n")
  }

  write(report.summary(answer, longest))
  write("\n")
  write(report.delays(answer.delays))
}

fn report_error(exit_code: u8, message: Str) -> u8 {
  io.report(exit_code, "smooth: {system.unquoted_line(message)}")
}

fn main() -> u8 {
  options = cli.read<Options>("smooth") catch e { return cli.report(e) }
  run(options) catch e {
    return match e {
      Failure(:no_schedule(:no_time_to_start)) =>
        report_error(1, "no schedule exists: bytes are due at the start, so --delay can't be 0")
      Failure(:no_schedule(:buffer_too_small(needed))) =>
        report_error(1, "no schedule exists: the buffer has to hold at least {needed} bytes")
      Failure(:no_fit(reason)) => report_error(1, report.misfit(reason))
      Failure(:bad_input(message)) => report_error(2, message)
      io.Error(reason) => report_error(3, "the output is incomplete: {reason}")
    }
  }

  0
}
