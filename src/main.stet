// The command: reads a list of frames, plans their sending, and prints the plan.
import cli
import io
import system
import ./command_line { BadOption, Options }
import ./input { BadInput }
import ./planner { Impossible }
import ./progress { Progress }
import ./report
import ./survey { Misfit, Survey }

fn run(options: Options) fails BadOption | BadInput | Impossible | Misfit | io.Error {
  (path, style) = (options.file?.path(), options.style())
  if options.rate.is_empty() {
    answer = input.read(path, Progress(options.request())).finish() else fail no_frames()
    io.with_stdout(write => report.print_plan(answer, style, write))
  } else {
    answer = input.read(path, Survey(options.link_request())).finish() else fail no_frames()
    io.with_stdout(write => report.print_link_plan(answer, style, write))
  }
}

fn no_frames() -> BadInput { BadInput { message: "the input has no frames" } }

fn report_error(exit_code: u8, message: Str) -> u8 {
  io.report(exit_code, "smooth: {system.unquoted_line(message)}")
}

fn main() -> u8 {
  options = cli.read<Options>("smooth") catch e { return cli.report(e) }
  run(options) catch e {
    return match e {
      Impossible(reason) => report_error(1, report.impossible(reason))
      Misfit(reason) => report_error(1, report.misfit(reason))
      BadOption(problem) => report_error(2, problem.message)
      BadInput(problem) => report_error(2, problem.message)
      io.Error(reason) => report_error(3, "the output is incomplete: {reason}")
    }
  }

  0
}
