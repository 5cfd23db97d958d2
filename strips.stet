// The fast way to `slide`. The pattern is cut into strips whose states and chances fit in the
// nearest cache, and each strip is swept along the track in turn.
//
// A strip's states run down the lanes of a few rows: down lane 0, then down lane 1, and so on. So
// the states before those of one row are just the row above, and only the top row needs a shuffle.

part of lognum

const lane_count = 16
const most_rows = 16
const strip_size = most_rows * lane_count

// Strips take chances from 2^-64 to 2^64.
const reach = 64 * steps_per_doubling

// The states' range is checked once for this many symbols.
const block_size = 64

// The most that one symbol can raise a scaled state.
const growth = 2 * reach + steps_per_doubling

// From within this many steps of one, nothing can reach an end of the range in one block.
const safe_steps = max_steps - block_size * (growth + reach)

// These are all logarithms. In a Row, zero is the lowest i32, as it is in a number's bits.
type Factor = i32 where -reach <= it <= reach
type Ratio = i32 where -2 * reach <= it <= 2 * reach
type Row = [i32; lane_count]

// For one symbol, each state's chance of a match divided by the chance of a skip.
type Ratios = [[Ratio; lane_count]; most_rows]

// Returns none if a chance is zero or beyond `reach`.
fn slide_in_strips(
  track: [u8],
  pattern: [u8],
  matched: [List<LogNum>],
  skipped: [LogNum],
) -> List<LogNum>? {
  proved require is_covered(track, pattern, matched, skipped)
  require pattern.size <= track.size

  skips = try factors_of(skipped)
  var matches = List<List<Factor>>()
  for symbol, by_item in matched {
    invariant matches.size == symbol, every i in 0..symbol { matches[i].size == matched[i].size }

    matches.push(try factors_of(by_item))
  }

  var table = List<Ratios>.filled(skips.size, [[0; lane_count]; most_rows])

  // column[at] is the likelihood that `done` items are used up before the symbol at `at`. That's
  // only kept up where the rest of the pattern still fits, since nothing else reaches an answer.
  var column = List.filled(track.size, one), done: Size = 0
  last = pattern.size - 1
  while done < last {
    decreases last - done

    count = min(last - done, strip_size)
    lay_out(edit table, pattern[done..done + count], matches, skips)
    end = track.size - (last - done - count)
    sweep(count, track[done..end], table, skips, edit column[done..end])
    done += count
  }

  last_matches = matched.map(by_item => by_item[pattern[last]])
  for at, symbol in track { column[at] = column[at].mul(last_matches[symbol]) }
  column
}

fn factors_of(chances: [LogNum]) -> List<Factor>? {
  claim if result is some(found) { found.size == chances.size }

  var factors = List<Factor>()
  for chance in chances { factors.push(try Factor.of(chance.log())) }
  factors
}

// Any states that are left over in the rows repeat the last item, and their results aren't read.
fn lay_out(edit table: [Ratios], items: [u8], matches: [List<Factor>], skips: [Factor]) {
  require 1 <= items.size <= strip_size, matches.size == table.size, skips.size == table.size
  proved require matches.all(by_item => items.all(item => item < by_item.size))

  height = items.size.ceil_div(lane_count)
  var in_rows = [[u8(0); lane_count]; most_rows]
  for j in 0..height {
    for k in 0..lane_count { in_rows[j][k] = items[min(k * height + j, items.size - 1)] }
  }

  for symbol in 0..table.size {
    (by_item, skip) = (matches[symbol][..], skips[symbol])
    edit ratios = table[symbol]
    for j in 0..height {
      for k in 0..lane_count { ratios[j][k] = by_item[in_rows[j][k]] - skip }
    }
  }
}

// Feeds `column` to the first of `count` states, and replaces it with what the last one held.
simd fn sweep(count: Size, track: [u8], table: [Ratios], skips: [Factor], edit column: [LogNum]) {
  require 1 <= count <= strip_size, column.size == track.size, table.size == skips.size
  proved require track.all(symbol => symbol < table.size)

  simd.enable_gathers()
  simd512.enable()
  var all_rows = [[i32.min_value(); lane_count]; most_rows]
  edit rows = all_rows[..count.ceil_div(lane_count)]
  last = Spot { row: (count - 1) % rows.size, lane: (count - 1) / rows.size }
  var at: Size = 0
  while at < track.size {
    decreases track.size - at

    end = min(at + block_size, track.size)
    done = run_inside(edit rows, last, track[at..end], table, skips, edit column[at..end])
    if done == 0 {
      run_anywhere(edit rows, last, track[at..end], table, skips, edit column[at..end])
    }

    at = if done == 0 { end } else { at + done }
  }
}

data Spot { row: Size, lane: Size where it < lane_count }

// Runs as much of a block as it can with no tests for zero or saturation, and returns how much.
//
// While it runs, every state is divided by `scale`, the product of the skips so far. That's exact,
// and a sum's correction depends only on its terms' ratio, so it saves a product and changes no
// bit.
inline fn run_inside(
  edit rows: [Row],
  last: Spot,
  track: [u8],
  table: [Ratios],
  skips: [Factor],
  edit column: [LogNum],
) -> Size {
  require last.row < rows.size <= most_rows, column.size == track.size <= block_size
  proved require table.size == skips.size, track.all(symbol => symbol < table.size)
  claim result <= track.size

  if not rows.all(row => row.all(log => log.abs() <= safe_steps)) { return 0 }

  // The invariants are what lets the build drop the overflow guards from the innermost loop.
  var at: Size = 0, scale = 0
  while at < track.size {
    decreases track.size - at
    invariant at <= track.size, -at * reach <= scale <= at * reach
    invariant every j in 0..rows.size { is_under(rows[j], at) }

    scaled = column[at].log() - scale
    if column[at].is_zero() or scaled < -safe_steps or scaled > safe_steps { break }

    symbol = track[at]
    (entering, bottom, in_rows) = (i32(scaled), rows[rows.size - 1], table[symbol][..rows.size])
    column[at] = from_steps(rows[last.row][last.lane] + scale)
    var before = [i32(0); lane_count]
    for k in 0..lane_count {
      invariant every i in 0..k { -safe_steps <= before[i] <= safe_steps + at * growth }

      before[k] = if k == 0 { entering } else { bottom[k - 1] }
    }

    for j in 0..rows.size {
      invariant every k in 0..lane_count { -safe_steps <= before[k] <= safe_steps + at * growth }
      invariant every i in j..rows.size { is_under(rows[i], at) }
      invariant every i in 0..j { is_under(rows[i], at + 1) }

      (here, ratios) = (rows[j], in_rows[j])
      var next = [i32(0); lane_count]
      for k in 0..lane_count {
        invariant every i in 0..k { -safe_steps <= next[i] <= safe_steps + (at + 1) * growth }

        // The gap can be too wide for an i32, but it always fits a u32.
        moved = before[k] + ratios[k]
        high = max(moved, here[k])
        next[k] = high + i32(gaussian.correction(u32.wrap(high -% min(moved, here[k]))))
      }

      rows[j] = next
      before = copy here
    }

    scale += skips[symbol]
    at += 1
  }

  for edit row in rows {
    for k in 0..lane_count { row[k] += i32(scale) }
  }

  at
}

// Whether a row is within the bounds for scaled states after this many of a block's symbols.
spec fn is_under(row: Row, symbols: Int) -> Bool {
  every k in 0..lane_count { -safe_steps <= row[k] <= safe_steps + symbols * growth }
}

// Runs one block in full arithmetic, as is needed while some states are still zero.
inline fn run_anywhere(
  edit rows: [Row],
  last: Spot,
  track: [u8],
  table: [Ratios],
  skips: [Factor],
  edit column: [LogNum],
) {
  require last.row < rows.size <= most_rows, column.size == track.size
  proved require table.size == skips.size, track.all(symbol => symbol < table.size)

  for at, symbol in track {
    (entering, bottom, skip) = (log_of(column[at]), rows[rows.size - 1], skips[symbol])
    column[at] = number(rows[last.row][last.lane])
    var before = [i32(0); lane_count]
    for k in 0..lane_count {
      before[k] = if k == 0 { entering } else { bottom[k - 1] }
    }

    for j in 0..rows.size {
      (here, ratios) = (rows[j], table[symbol][j])
      var next = [i32(0); lane_count]
      for k in 0..lane_count {
        moved = mul_in_lanes(number(before[k]), number(ratios[k] + skip))
        next[k] = log_of(add_in_lanes(moved, mul_in_lanes(number(here[k]), number(skip))))
      }

      rows[j] = next
      before = copy here
    }
  }
}

inline fn number(log: i32) -> LogNum { from_bits(u32.wrap(log)) }

inline fn log_of(x: LogNum) -> i32 { i32.wrap(x.bits()) }
