// The command's options, and what they ask to be planned and printed.
import cli
import settings
import ./cutting { Longest }
import ./geometry { ByteCount, Delay }
import ./link { BytesPerSecond }
import ./progress { Request }
import ./report { Style }
import ./survey { LinkRequest }

const default_delay: StartupDelay = 1s
const usual_delays: List<StartupDelay> = [500ms, 1s, 2s, 5s, 10s, 30s]

pub type StartupDelay = Duration
  where 0 <= it.micros() <= geometry.max_micros, "has to be from 0 to 10^12 seconds"

pub type LongestTime = Duration
  where Longest.of(it.micros()) is not none, "has to be a whole number of seconds, from 1 to 10^12"

// Finds the steadiest schedule for sending a recording through a player's buffer. Each line of the
// input has a frame's due time in seconds and its size in bytes, as in "0.04 1500".
// With --rate, the plan has to fit the slowest link, and the buffer and the delay default to the
// least that do. Without it, --buffer is required, and the delay is 1s by default.
pub data Options {
  file: cli.FileOrDash?,        // the frames (standard input if it's left out)
  buffer: Text?,                // the player's buffer in bytes, such as 65536, 500K or 2MiB
  delay: StartupDelay?,         // how long before the first frame sending starts
  rate: List<Text>,             // what a link carries in a second, such as 32K or 256kbit
  compare: List<StartupDelay>,  // a delay to list the needed buffer for, in place of 0.5s to 30s
  longest: LongestTime?,        // cut stretches that last longer than this, in whole seconds
  summary: Bool,                // leave out the list of stretches
} where buffer is not none or not rate.is_empty(), "--buffer is needed"

Options is cli.Cli {
  file as "FILE",
  buffer as "-b --buffer SIZE",
  delay as "-d --delay TIME",
  rate as "-r --rate RATE",
  compare as "-c --compare TIME",
  longest as "-l --longest TIME",
  summary as "-s --summary"
}

pub data BadOption { message: Text }

pub fn Options.request(self) -> Request fails BadOption {
  require @rate.is_empty()

  buffer = parse_buffer(@buffer else panic("the options have a buffer or a rate"))
  Request(buffer, (@delay else default_delay).micros(), @compared_delays())
}

pub fn Options.link_request(self) -> LinkRequest fails BadOption {
  require not @rate.is_empty()

  buffer = @buffer.map(text => parse_buffer(text))
  var rates = @rate.map(text => parse_rate(text))
  rates.sort()
  rates.dedup()
  delay = @delay.map(given => Delay(given.micros()))
  LinkRequest { rates, buffer, delay, compared: @compared_delays() }
}

pub fn Options.style(self) -> Style {
  Style { has_list: not @summary, longest: @longest.map(given => Longest(given.micros())) }
}

fn Options.compared_delays(self) -> List<Delay> {
  delays = if @compare.is_empty() { usual_delays } else { @compare }
  delays.map(delay => Delay(delay.micros()))
}

fn parse_buffer(text: Str) -> ByteCount fails BadOption {
  if text.ends_with("b") {
    fail BadOption {
      message: `--buffer is in bytes, and "b" could mean bits: write "B" for bytes, and divide bits by 8`,
    }
  }

  if settings.SizeBase.decimal.parse_size(text) is some(size) and size <= geometry.max_bytes {
    return size
  }

  fail BadOption { message: "--buffer has to be a size such as 65536 or 2MiB, up to 10^18 bytes" }
}

fn parse_rate(text: Str) -> BytesPerSecond fails BadOption {
  bytes = if text.strip_suffix("bit") is some(amount) {
    settings.SizeBase.decimal.parse_size("{amount}B").map(bits => bits / 8)
  } else {
    settings.SizeBase.decimal.parse_size(text)
  }

  if not text.ends_with("b") and bytes is some(count) and BytesPerSecond.of(count) is some(rate) {
    return rate
  }

  fail BadOption {
    message: "--rate has to be in bytes, such as 32K, or bits, such as 256kbit, and come to between 1 and 10^18 bytes a second",
  }
}
