// What the funnel has to propose for the checks to pass: a string that's taut between two limits.
import ../geometry { Point, Side }
import ./limits { bends, beyond }

pub spec data Limits { lower: List<Point> = [], upper: List<Point> = [] }

pub spec fn Limits.on(self, side: Side) -> [Point] {
  if side == :floor { @lower } else { @upper }
}

pub spec fn Limits.with_more(self, lower: [Point], upper: [Point]) -> Limits {
  Limits { lower: @lower + lower, upper: @upper + upper }
}

pub spec fn are_in_time(points: [Point]) -> Bool {
  every later in 0..points.size {
    every earlier in 0..later { points[earlier].time <= points[later].time }
  }
}

// Whether a stretch stays between the limits, and ends on one.
pub spec fn Limits.allow(self, from: Point, to: Point) -> Bool {
  opaque
  from.time < to.time
    and (@lower.has(to) or @upper.has(to))
    and (every low in @lower {
      if from.time < low.time <= to.time { beyond(from, to, :floor, low) <= 0 }
    })
    and every top in @upper {
      if from.time < top.time <= to.time { beyond(from, to, :ceiling, top) <= 0 }
    }
}

// Whether the string bends at `corner`, and is held there by a limit.
pub spec fn Limits.hold(self, before: Point, corner: Point, after: Point) -> Bool {
  opaque
  (@lower.has(corner) and bends(:floor, before, corner, after))
    or (@upper.has(corner) and bends(:ceiling, before, corner, after))
}

pub spec fn Limits.have_string(self, corners: [Point]) -> Bool {
  corners.size > 0
    and (every k in 1..corners.size {
      @allow(corners[k - 1], corners[k]) and corners[k].time <= corners[corners.size - 1].time
    })
    and every k in 2..corners.size { @hold(corners[k - 2], corners[k - 1], corners[k]) }
}

pub spec fn Limits.turn_toward(self, corners: [Point], next: Point) -> Bool {
  corners.size < 2 or @hold(corners[corners.size - 2], corners[corners.size - 1], next)
}

pub proof fn string_ignores_later_points(
  all: Limits,
  corners: [Point],
  lower: [Point],
  upper: [Point],
) {
  require all.have_string(corners)
  require every point in lower { corners[corners.size - 1].time < point.time }
  require every point in upper { corners[corners.size - 1].time < point.time }

  spec more = all.with_more(lower, upper)
  claim more.have_string(corners)
}

pub spec fn never_falls(corners: [Point]) -> Bool {
  every k in 1..corners.size { corners[k - 1].bytes <= corners[k].bytes }
}

// Whether neither limit comes back below an earlier point of the lower one.
pub spec fn Limits.only_rise(self) -> Bool {
  opaque
  every low in @lower {
    (every later in @lower {
      if low.time < later.time { low.bytes <= later.bytes }
    })
      and every later in @upper {
        if low.time < later.time { low.bytes <= later.bytes }
      }
  }
}

pub proof fn string_never_falls(all: Limits, corners: [Point], count: Int) {
  require all.only_rise(),
    all.have_string(corners),
    corners[0].bytes == 0,
    1 <= count <= corners.size
  claim every k in 1..count { corners[k - 1].bytes <= corners[k].bytes }
  decreases count

  if count > 2 {
    spec (before, corner, after) = (corners[count - 3], corners[count - 2], corners[count - 1])
    string_never_falls(all, corners, count - 1)
    unfold all.allow(corner, after)
    prove before.bytes <= corner.bytes
      and all.allow(before, corner)
      and all.allow(corner, after)
      and all.hold(before, corner, after)
    prove corner.bytes <= after.bytes
  }
}
