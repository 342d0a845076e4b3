// Why the first pass puts each line's head and tail in that line's slot.
part of streak_parser

spec fn Lines.are_whole(self) -> Bool {
  (every start in @starts { lead_in <= start <= @text.size }) and every i in 1..@starts.size {
    @starts[i - 1] < @starts[i] and @text[@starts[i] - 1] == '\n'
  }
}

// Whether no other line ends before `at`.
spec fn Lines.are_all_before(self, at: Int) -> Bool {
  @starts.last() is some(last)
    and 0 <= last <= at <= @text.size
    and every i in last..at { @text[i] != '\n' }
}

spec fn Lines.has_block(self, block: [u8], at: Int) -> Bool {
  end = at + block_bytes + head_bytes + 1
  lead_in <= at and end <= @text.size and block == @text[at - lead_in..end]
}

spec fn StreakParser.has_copied(self, size_at: Int) -> Bool {
  starts = @lines.starts
  0 < starts.size <= slots
    and (every at in 0..head_bytes * starts.size {
      @lines.text.get(starts[at / head_bytes] + size_at - head_bytes + at % head_bytes)
        == @heads[at]
    })
    and every at in 0..tail_bytes * (starts.size - 1) {
      @lines.text.get(starts[at / tail_bytes + 1] - 1 - tail_bytes + at % tail_bytes) == @tails[at]
    }
}

// Once a block's line ends have run out, the slots that are written are spare ones.
spec fn StreakParser.is_ready_for(self, slot: Int, ends: u64, size_at: Int) -> Bool {
  @has_copied(size_at)
    and if ends == 0 { @lines.starts.size - 1 <= slot } else { @lines.starts.size - 1 == slot }
}

spec fn is_copied(bytes: [u8], before: [u8], to: Int, source: [u8], from: Int, count: Int) -> Bool {
  bytes.size == before.size and 0 <= from <= source.size - count and every at, byte in bytes {
    byte == if to <= at < to + count { source[from + at - to] } else { before[at] }
  }
}

// Where lines start, after these line ends in the block at `at`.
spec fn starts_in(ends: u64, at: Int) -> [Int] {
  decreases ends

  if ends == 0 { return [] }
  [at + masks.first_set_bit(ends) + 1] + starts_in(masks.clear_first_set_bit(ends), at)
}

proof fn clearing_takes_one_bit(ends: u64) {
  require ends != 0
  claim masks.clear_first_set_bit(ends).count_ones() == ends.count_ones() - 1 by bits
}

proof fn starts_follow_bits(ends: u64, at: Int) {
  spec starts = starts_in(ends, at)
  claim starts.size == ends.count_ones()
  claim every start in starts { has_bit(ends, start - at - 1) }
  claim every i in 1..starts.size { starts[i - 1] < starts[i] }
  claim every k in 0..64 {
    if has_bit(ends, k) { starts.size > 0 and at + k < starts[starts.size - 1] }
  }

  decreases ends

  if ends != 0 {
    spec rest = masks.clear_first_set_bit(ends)
    clearing_takes_one_bit(ends)
    starts_follow_bits(rest, at)
    prove every start in starts_in(rest, at) { start > at + masks.first_set_bit(ends) + 1 }
  }
}

proof fn block_adds_lines(lines: Lines, at: Int, ends: u64) {
  require lines.are_whole(), lines.are_all_before(at), at + block_bytes <= lines.text.size
  require every k in 0..block_bytes { has_bit(ends, k) == (lines.text[at + k] == '\n') }

  spec more = Lines { text: lines.text, starts: lines.starts + starts_in(ends, at) }
  claim starts_in(ends, at).size == ends.count_ones()
  claim more.are_whole() and more.are_all_before(at + block_bytes)

  starts_follow_bits(ends, at)
  prove every i in at..at + block_bytes { has_bit(ends, i - at) == (lines.text[i] == '\n') }
}
