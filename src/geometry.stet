// The plane that a schedule is drawn in: time across, and total bytes up. Everything is a whole
// number, and rates are fractions that are compared exactly, so planning never rounds.
import ./spec/thinning { level }

pub const micros_per_second = 1_000_000

// These limits only keep sums within 64 bits and products within 128. They come to an exabyte, and
// about 31,000 years.
pub const max_bytes = 1_000_000_000_000_000_000
pub const max_micros = 1_000_000_000_000_000_000

pub type ByteCount = Int where 0 <= it <= max_bytes

// Times are in microseconds, on the recording's own clock. Sending starts a Delay before the first
// DueTime, so a Time reaches further back.
pub type DueTime = Int where -max_micros <= it <= max_micros
pub type Delay = Int where 0 <= it <= max_micros
pub type Time = Int where -2 * max_micros <= it <= max_micros
pub type Span = Int where 1 <= it <= 3 * max_micros

pub data Point { time: Time, bytes: ByteCount }

// So many bytes in so many microseconds. The fraction isn't reduced, so don't compare with ==.
pub data Rate { bytes: ByteCount, micros: Span }

pub const idle = Rate { bytes: 0, micros: 1 }

pub fn Point.rate_to(self, later: Point) -> Rate {
  require @time < later.time, @bytes <= later.bytes

  Rate { bytes: later.bytes - @bytes, micros: later.time - @time }
}

// Whether the line from here to `first` is steeper than the one to `second`. Both come later than
// this point.
pub fn Point.is_steeper_to(self, first: Point, second: Point) -> Bool {
  i128(first.bytes - @bytes) * (second.time - @time)
    > i128(second.bytes - @bytes) * (first.time - @time)
}

// The lower and the upper limit on total bytes sent.
pub type Side = floor | ceiling

// Whether, seen from `origin`, `first` reaches further from this side toward the other than
// `second`.
pub inline fn Side.is_further_in(self, origin: Point, first: Point, second: Point) -> Bool {
  match self {
    :floor => origin.is_steeper_to(first, second)
    :ceiling => origin.is_steeper_to(second, first)
  }
}

pub fn Rate.exceeds(self, other: Rate) -> Bool {
  i128(@bytes) * other.micros > i128(other.bytes) * @micros
}

// Rounds up, so that a connection of this speed is always fast enough.
pub fn Rate.bytes_per_second(self) -> i128 {
  claim (result - 1) * @micros < @bytes * 1_000_000 <= result * @micros

  (i128(@bytes) * micros_per_second + @micros - 1) / @micros
}

// How far the point is above a line at this rate, times `rate.micros` to keep it whole.
pub fn height(point: Point, rate: Rate) -> i128 {
  claim result == level(point, rate)

  i128(point.bytes) * rate.micros - i128(rate.bytes) * point.time
}
