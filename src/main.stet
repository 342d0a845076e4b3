// The command: reads a list of frames, plans their sending, and prints the plan.
import cli
import io
import system
import ./command_line { BadOption, Options }
import ./input { BadInput }
import ./planner { Impossible }
import ./progress { Answer, Progress }
import ./report
import ./survey { Misfit, Survey }

fn run(options: Options) fails BadOption | BadInput | Impossible | Misfit | io.Error {
  path = options.file?.path()
  if options.rate.is_empty() {
    answer = input.read(path, Progress(options.request())).finish() else fail no_frames()
    io.with_stdout(write => print_plan(answer, options, write))
  } else {
    answer = input.read(path, Survey(options.link_request())).finish() else fail no_frames()
    io.with_stdout(write => {
      print_plan(answer.plan, options, write)
      write("\n")
      write(report.links(answer.links, answer.plan.tally.first_due))
    })
  }
}

fn no_frames() -> BadInput { BadInput { message: "the input has no frames" } }

fn print_plan(answer: Answer, options: Options, write: fn([u8]) fails io.Error) {
  longest = options.longest_row()
  if not options.summary {
    report.print_stretches(answer.schedule, longest, write)
    write("\n")
  }

  write(report.summary(answer, longest))
  write("\n")
  write(report.delays(answer.delays))
}

fn report_error(exit_code: u8, message: Str) -> u8 {
  io.report(exit_code, "smooth: {system.unquoted_line(message)}")
}

fn main() -> u8 {
  options = cli.read<Options>("smooth") catch e { return cli.report(e) }
  run(options) catch e {
    return match e {
      Impossible(:no_time_to_start) =>
        report_error(1, "no schedule exists: bytes are due at the start, so --delay can't be 0")
      Impossible(:buffer_too_small(needed)) =>
        report_error(1, "no schedule exists: the buffer has to hold at least {needed} bytes")
      Misfit(reason) => report_error(1, report.misfit(reason))
      BadOption(problem) => report_error(2, problem.message)
      BadInput(problem) => report_error(2, problem.message)
      io.Error(reason) => report_error(3, "the output is incomplete: {reason}")
    }
  }

  0
}
