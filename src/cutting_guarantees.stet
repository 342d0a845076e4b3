// The rules that pieces keep, one by one and as a whole list.
part of cutting

// Rule 13: the pieces start and end where their stretch does, in both time and bytes.
pub proof fn pieces_cover_stretch(from: Point, to: Point, longest: Longest) {
  require from.time < to.time, from.bytes <= to.bytes
  claim piece_count(from, to, longest) > 0 and piece_corner(from, to, longest, 0) == from
  claim piece_corner(from, to, longest, piece_count(from, to, longest)) == to
}

pub proof fn piece_has_its_share(from: Point, to: Point, longest: Longest, k: Int) {
  spec (start, end) = (piece_corner(from, to, longest, k), piece_corner(from, to, longest, k + 1))
  spec (micros, length) = (end.time - start.time, to.time - from.time)

  require from.time < to.time, from.bytes <= to.bytes, 0 <= k < piece_count(from, to, longest)

  // Rule 12. Only the last piece may be shorter.
  claim 0 < micros <= longest and (micros == longest or k == piece_count(from, to, longest) - 1)

  // It's less than a byte from its exact share.
  claim start.bytes <= end.bytes
  claim -length < (end.bytes - start.bytes) * length - (to.bytes - from.bytes) * micros < length

  corner_is_just_above(from, to, longest, k)
  corner_is_just_above(from, to, longest, k + 1)
}

// Rule 12, of the whole list, which starts and ends where the schedule does.
pub proof fn no_row_is_too_long(corners: [Point], longest: Longest) {
  spec cut = cut_up(corners, longest)

  require moves_forward(corners)

  claim moves_forward(cut)
    and cut[0] == corners[0]
    and cut[cut.size - 1] == corners[corners.size - 1]
  claim every i in 1..cut.size { cut[i].time - cut[i - 1].time <= longest }

  if corners.size >= 2 {
    spec (from, to) = (corners[corners.size - 2], corners[corners.size - 1])
    spec earlier = cut_up(corners[..corners.size - 1], longest)
    no_row_is_too_long(corners[..corners.size - 1], longest)
    prove every i in 1..cut.size {
      0 < cut[i].time - cut[i - 1].time <= longest and cut[i - 1].bytes <= cut[i].bytes
    } by {
      if i >= earlier.size { piece_has_its_share(from, to, longest, i - earlier.size) }
    }
  }
}

// Rules 1 to 3, for a sender that paces each piece as it would a stretch.
pub proof fn pieces_replay_cleanly(answer: Answer, longest: Longest) {
  spec (corners, buffer) = (answer.schedule.stretches.corners, answer.request.buffer)
  claim rules.replays_cleanly(cut_up(corners, longest), answer.frames, buffer)

  no_row_is_too_long(corners, longest)
  prove every i, due in rules.dues_of(answer.frames) {
    i < sent_by(cut_up(corners, longest), due) <= i + buffer
  } by {
    spec over = limits.stretch_that_clears(corners, :floor, due, i + 1)
    spec under = limits.stretch_that_clears(corners, :ceiling, due, i + buffer)
    cutting_keeps_limit(corners, longest, over, :floor, due, i + 1)
    cutting_keeps_limit(corners, longest, under, :ceiling, due, i + buffer)
  }

  rules.deadlines_are_enough(cut_up(corners, longest), answer.frames, buffer)
}

// Rule 10.
pub proof fn pieces_fit_links(answer: LinkAnswer, longest: Longest) {
  spec corners = answer.plan.schedule.stretches.corners
  claim every each_link in answer.links {
    stays_under(cut_up(corners, longest), each_link.rate)
  } by {
    cutting_keeps_whole_rate(corners, longest, each_link.rate)
  }
}

// Any limit in whole bytes a second holds for the pieces too.
pub proof fn cutting_keeps_whole_rate(corners: [Point], longest: Longest, limit: Rate) {
  spec cut = cut_up(corners, longest)

  require moves_forward(corners), stays_under(corners, limit), limit.micros == micros_per_second

  claim stays_under(cut, limit)

  if corners.size >= 2 {
    spec (from, to) = (corners[corners.size - 2], corners[corners.size - 1])
    spec earlier = cut_up(corners[..corners.size - 1], longest)
    cutting_keeps_whole_rate(corners[..corners.size - 1], longest, limit)
    no_row_is_too_long(corners[..corners.size - 1], longest)
    prove every i in 1..cut.size { can_reach(limit, cut[i - 1], cut[i]) } by {
      if i >= earlier.size {
        piece_keeps_whole_rate(from, to, longest, i - earlier.size, limit)
      }
    }
  }
}
