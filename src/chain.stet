// One side's points from a window, thinned by the rule in outline.stet with vector instructions.
import masks
import ./geometry { ByteCount, Point, Side }
import ./sieve { Count, capacity, lanes }

// For each byte, the positions of its set bits.
const set_bits: List<[u8; 8]> = List.filled_by(256, byte => positions_in(byte))

// It holds the low 32 bits of times and totals that are within 2^31 of each other.
pub type Chain {
  count: Count = 0,
  times: [u32; capacity + 2 * lanes] = [0; capacity + 2 * lanes],
  totals: [u32; capacity + 2 * lanes] = [0; capacity + 2 * lanes],
  marks: [u16; capacity / lanes] = [0; capacity / lanes],
}

pub inline fn Chain.new() -> Chain { Chain {} }

pub fn Chain.clear(edit self) { @count = 0 }

pub fn Chain.push(edit self, time: u32, total: u32) {
  (@times[@count], @totals[@count]) = (time, total)
  @count += 1
}

// Adds those of a row's points whose bits are set.
pub inline fn Chain.push_marked(edit self, times: [u32], totals: [u32], marks: u16) {
  var count = @count
  for half in 0..2 {
    count = @store_marked(
      count,
      eight(times, 8 * half),
      eight(totals, 8 * half),
      u8.wrap(marks >> (8 * half)),
    )
  }

  @count = count
}

pub simd fn Chain.thin(edit self, side: Side, reach: ByteCount) {
  near = u32(min(reach, 1 << 31))
  while @count > 2 {
    count = @count
    match side {
      :floor => mark_jutting(@times, @totals, count, near, :floor, edit @marks)
      :ceiling => mark_jutting(@times, @totals, count, near, :ceiling, edit @marks)
    }

    @keep_marked()
    if count - @count <= count / 16 { break }
  }
}

// `origin` is at or before all of the points.
pub simd fn Chain.copy_to(self, edit points: List<Point>, origin: Point) {
  (time, bytes) = (origin.time, origin.bytes)
  for i in 0..@count {
    points.push(Point {
      time: time + (@times[i] -% u32.wrap(time)),
      bytes: bytes + (@totals[i] -% u32.wrap(bytes)),
    })
  }
}

// Marks which points stay, from the second on.
inline fn mark_jutting(
  times: [u32],
  totals: [u32],
  count: Count,
  reach: u32,
  side: Side,
  edit marks: [u16],
) {
  for row in 0..(count + lanes - 2) / lanes {
    var gaps = [[u32(0); lanes]; 2], rises = [[u32(0); lanes]; 2]
    for i in 0..2 {
      at = row * lanes + i
      for k in 0..lanes { gaps[i][k] = times[at + k + 1] -% times[at + k] }
      for k in 0..lanes { rises[i][k] = totals[at + k + 1] -% totals[at + k] }
    }

    (steep, gentle) = if side == :floor { (0, 1) } else { (1, 0) }
    juts = masks.bitmask_x16(
      k => u64(rises[steep][k]) * gaps[gentle][k] > u64(rises[gentle][k]) * gaps[steep][k]
    )
    marks[row] = juts | masks.bitmask_x16(k => max(rises[0][k], rises[1][k]) >= reach)
  }
}

// The first and the last point always stay.
inline fn Chain.keep_marked(edit self) {
  (last_row, last_bit) = ((@count - 2) / lanes, u16(1) << ((@count - 2) % lanes))
  @marks[last_row] = (@marks[last_row] & (last_bit - 1)) | last_bit

  var count: Count = 1
  for row in 0..=last_row {
    for half in 0..2 {
      at = 1 + row * lanes + 8 * half
      count = @store_marked(
        count,
        eight(@times, at),
        eight(@totals, at),
        u8.wrap(@marks[row] >> (8 * half)),
      )
    }
  }

  @count = count
}

// Stores all eight, with the marked ones first, and returns where those end.
inline fn Chain.store_marked(
  edit self,
  at: Count,
  times: [u32; 8],
  totals: [u32; 8],
  marks: u8,
) -> Count {
  order = set_bits[marks]
  for k in 0..8 { @times[at + k] = times[order[k] & 7] }
  for k in 0..8 { @totals[at + k] = totals[order[k] & 7] }
  at + marks.count_ones()
}

inline fn eight(numbers: [u32], at: Size) -> [u32; 8] {
  var row = [u32(0); 8]
  for k in 0..8 { row[k] = numbers[at + k] }
  row
}

fn positions_in(byte: Int) -> [u8; 8] {
  var positions = [u8(0); 8], count = 0
  for bit in 0..8 {
    positions[count] = u8(bit)
    count += (byte >> bit) & 1
  }

  positions
}
