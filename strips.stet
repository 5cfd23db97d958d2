// The fast way to `slide`. The pattern is cut into strips whose states and chances fit in the
// nearest cache, and each strip is swept along the track in turn.
//
// A strip's states run down the lanes of a few rows: down lane 0, then down lane 1, and so on. So
// the states before those of one row are just the row above, and only the top row needs a shuffle.

part of lognum

const lane_count = 16
const most_rows = 16
const strip_size = most_rows * lane_count

// Strips take chances from 2^-64 to 2^64.
const reach = 64 * steps_per_doubling

// The states' range is checked once for this many symbols.
const block_size = 64

// The most that one symbol can raise a scaled state.
const growth = 2 * reach + steps_per_doubling

// From within this many steps of one, nothing can reach an end of the range in one block.
const safe_steps = max_steps - block_size * (growth + reach)

// These are all logarithms. In a Row, zero is the lowest i32, as it is in a number's bits.
type Factor = i32 where -reach <= it <= reach
type Ratio = i32 where -2 * reach <= it <= 2 * reach
type Row = [i32; lane_count]

// For one symbol, each state's chance of a match divided by the chance of a skip.
type Ratios = [[Ratio; lane_count]; most_rows]

// Returns none if a chance is zero or beyond `reach`.
fn slide_in_strips(
  track: [u8],
  pattern: [u8],
  matched: [List<LogNum>],
  skipped: [LogNum],
) -> List<LogNum>? {
  proved require is_covered(track, pattern, matched, skipped)
  require pattern.size <= track.size
  spec matching = Matching { track, pattern, matched, skipped }
  claim if result is some(ends) { matching.is_answer(ends) }

  skips = try factors_of(skipped)
  var matches = List<List<Factor>>()
  for by_item in matched { matches.push(try factors_of(by_item)) }

  var table = List<Ratios>.filled(skips.size, [[0; lane_count]; most_rows])

  // column[at] is the likelihood that `done` items are used up before the symbol at `at`. That's
  // only kept up where the rest of the pattern still fits, since nothing else reaches an answer.
  var column = List.filled(track.size, one), done: Size = 0
  last = pattern.size - 1
  while done < last {
    decreases last - done

    // Each strip takes the column from one state of the pattern to a later one.
    invariant is_column(matching, column, done)

    count = min(last - done, strip_size)
    lay_out(edit table, pattern[done..done + count], matches, skips)
    end = track.size - (last - done - count)
    spec entering = column
    sweep(count, track[done..end], table, skips, edit column[done..end])
    proof strip_follows_pattern(matching, matches, skips, table, done, count, entering, column)
    done += count
  }

  last_matches = matched.map(by_item => by_item[pattern[last]])
  for at, symbol in track { column[at] = column[at].mul(last_matches[symbol]) }

  column
}

fn factors_of(chances: [LogNum]) -> List<Factor>? {
  claim if result is some(found) { found.size == chances.size }
  claim if result is some(found) { are_logs_of(found, chances) }

  var factors = List<Factor>()
  for chance in chances { factors.push(try Factor.of(chance.log())) }
  factors
}

// Any states that are left over in the rows repeat the last item, and their results aren't read.
fn lay_out(edit table: [Ratios], items: [u8], matches: [List<Factor>], skips: [Factor]) {
  require 1 <= items.size <= strip_size, matches.size == table.size, skips.size == table.size
  proved require matches.all(by_item => items.all(item => item < by_item.size))
  claim every symbol in 0..table.size {
    is_laid_out(table[symbol], items, matches[symbol], skips[symbol])
  }

  height = items.size.ceil_div(lane_count)
  var in_rows = [[u8(0); lane_count]; most_rows]
  for j in 0..height {
    invariant every i in 0..j {
      every k in 0..lane_count { in_rows[i][k] == item_at(items, i, k) }
    }

    for k in 0..lane_count {
      invariant every n in 0..k { in_rows[j][n] == item_at(items, j, n) }

      in_rows[j][k] = items[min(k * height + j, items.size - 1)]
    }
  }

  for symbol in 0..table.size {
    (by_item, skip) = (matches[symbol][..], skips[symbol])
    edit ratios = table[symbol]
    for j in 0..height {
      invariant every i in 0..j { is_row_laid_out(ratios[i], i, items, by_item, skip) }

      for k in 0..lane_count {
        invariant every n in 0..k { ratios[j][n] == by_item[in_rows[j][n]] - skip }

        ratios[j][k] = by_item[in_rows[j][k]] - skip
      }
    }
  }
}

// Feeds `column` to the first of `count` states, and replaces it with what the last one held.
simd fn sweep(count: Size, track: [u8], table: [Ratios], skips: [Factor], edit column: [LogNum]) {
  require 1 <= count <= strip_size, column.size == track.size, table.size == skips.size
  proved require track.all(symbol => symbol < table.size)
  spec whole = fresh_run(count, track, table, skips, old column)
  claim whole.has_left(column, last_spot(count), track.size)

  simd.enable_gathers()
  simd512.enable()
  var all_rows = [[i32.min_value(); lane_count]; most_rows]
  edit rows = all_rows[..count.ceil_div(lane_count)]
  last = Spot { row: (count - 1) % rows.size, lane: (count - 1) / rows.size }
  var at: Size = 0
  while at < track.size {
    decreases track.size - at
    invariant at <= track.size, whole.has_rows(rows, at), whole.has_left(column, last, at)

    spec (start, entering) = (rows, column)
    end = min(at + block_size, track.size)
    done = run_inside(edit rows, last, track[at..end], table, skips, edit column[at..end])
    if done == 0 {
      run_anywhere(edit rows, last, track[at..end], table, skips, edit column[at..end])
    }

    proof block_continues(
      whole,
      start,
      entering,
      last,
      at,
      end,
      if done == 0 { end - at } else { done },
      rows,
      column,
    )
    at = if done == 0 { end } else { at + done }
  }
}

data Spot { row: Size, lane: Size where it < lane_count }

// Runs as much of a block as it can with no tests for zero or saturation, and returns how much.
//
// While it runs, every state is divided by `scale`, the product of the skips so far. That's exact,
// and a sum's correction depends only on its terms' ratio, so it saves a product and changes no
// bit.
inline fn run_inside(
  edit rows: [Row],
  last: Spot,
  track: [u8],
  table: [Ratios],
  skips: [Factor],
  edit column: [LogNum],
) -> Size {
  require last.row < rows.size <= most_rows, column.size == track.size <= block_size
  proved require table.size == skips.size, track.all(symbol => symbol < table.size)
  claim result <= track.size
  spec run = Run { start: old rows, track, table, skips, entering: old column }
  claim run.has_rows(rows, result), run.has_left(column, last, result)

  if not rows.all(row => row.all(log => log.abs() <= safe_steps)) { return 0 }

  // The invariants about bounds are what lets the build drop the overflow guards from the innermost
  // loop. Those about `run` are for the claim.
  var at: Size = 0, scale = 0
  while at < track.size {
    decreases track.size - at
    invariant at <= track.size, -at * reach <= scale <= at * reach
    invariant every j in 0..rows.size { is_under(rows[j], at) }
    invariant every j in 0..rows.size { run.is_row(rows[j], at, j, scale) }
    invariant run.has_left(column, last, at)

    scaled = column[at].log() - scale
    if column[at].is_zero() or scaled < -safe_steps or scaled > safe_steps { break }

    symbol = track[at]
    (entering, bottom, in_rows) = (i32(scaled), rows[rows.size - 1], table[symbol][..rows.size])
    column[at] = from_steps(rows[last.row][last.lane] + scale)
    var before = [i32(0); lane_count]
    for k in 0..lane_count {
      invariant every i in 0..k { -safe_steps <= before[i] <= safe_steps + at * growth }
      invariant every i in 0..k { before[i] + scale == run.before(at, 0, i).log() }

      before[k] = if k == 0 { entering } else { bottom[k - 1] }
    }

    for j in 0..rows.size {
      invariant every k in 0..lane_count { -safe_steps <= before[k] <= safe_steps + at * growth }
      invariant every i in j..rows.size { is_under(rows[i], at) }
      invariant every i in 0..j { is_under(rows[i], at + 1) }
      invariant every k in 0..lane_count { before[k] + scale == run.before(at, j, k).log() }
      invariant every i in j..rows.size { run.is_row(rows[i], at, i, scale) }
      invariant every i in 0..j { run.is_row(rows[i], at + 1, i, scale + skips[symbol]) }

      (here, ratios) = (rows[j], in_rows[j])
      var next = [i32(0); lane_count]
      for k in 0..lane_count {
        invariant every i in 0..k { -safe_steps <= next[i] <= safe_steps + (at + 1) * growth }
        invariant every i in 0..k {
          next[i] + scale + skips[symbol] == run.cell(at + 1, j, i).log()
        }

        // The gap can be too wide for an i32, but it always fits a u32.
        moved = before[k] + ratios[k]
        high = max(moved, here[k])
        next[k] = high + i32(gaussian.correction(u32.wrap(high -% min(moved, here[k]))))
        proof scaling_changes_nothing(run, at, j, k, scale, before[k], here[k], next[k])
      }

      rows[j] = next
      before = copy here
    }

    scale += skips[symbol]
    at += 1
  }

  for j, edit row in rows {
    invariant every i in 0..j { run.is_row(rows[i], at, i, 0) }
    invariant every i in j..rows.size { run.is_row(rows[i], at, i, scale) }

    for k in 0..lane_count {
      invariant every i in 0..k { row[i] == run.cell(at, j, i).log() }
      invariant every i in k..lane_count { row[i] + scale == run.cell(at, j, i).log() }

      row[k] += i32(scale)
    }
  }

  at
}

// Whether a row is within the bounds for scaled states after this many of a block's symbols.
spec fn is_under(row: Row, symbols: Int) -> Bool {
  every k in 0..lane_count { -safe_steps <= row[k] <= safe_steps + symbols * growth }
}

// Runs one block in full arithmetic, as is needed while some states are still zero.
inline fn run_anywhere(
  edit rows: [Row],
  last: Spot,
  track: [u8],
  table: [Ratios],
  skips: [Factor],
  edit column: [LogNum],
) {
  require last.row < rows.size <= most_rows, column.size == track.size
  proved require table.size == skips.size, track.all(symbol => symbol < table.size)
  spec run = Run { start: old rows, track, table, skips, entering: old column }
  claim run.has_rows(rows, track.size), run.has_left(column, last, track.size)

  for at, symbol in track {
    invariant run.has_rows(rows, at), run.has_left(column, last, at)

    (entering, bottom, skip) = (log_of(column[at]), rows[rows.size - 1], skips[symbol])
    column[at] = number(rows[last.row][last.lane])
    var before = [i32(0); lane_count]
    for k in 0..lane_count {
      before[k] = if k == 0 { entering } else { bottom[k - 1] }
    }

    for j in 0..rows.size {
      invariant every k in 0..lane_count { before[k] == run.before(at, j, k).log() }

      // The rows from j on have yet to take this symbol, and those above have taken it.
      invariant every i in j..rows.size { run.is_row(rows[i], at, i, 0) }
      invariant every i in 0..j { run.is_row(rows[i], at + 1, i, 0) }

      (here, ratios) = (rows[j], table[symbol][j])
      var next = [i32(0); lane_count]
      for k in 0..lane_count {
        invariant every i in 0..k { next[i] == run.cell(at + 1, j, i).log() }

        moved = mul_in_lanes(number(before[k]), number(ratios[k] + skip))
        next[k] = log_of(add_in_lanes(moved, mul_in_lanes(number(here[k]), number(skip))))
        proof lanes_take_a_step(run, at, j, k, before[k], here[k], next[k])
      }

      rows[j] = next
      before = copy here
    }
  }
}

inline fn number(log: i32) -> LogNum {
  claim result.log() == log

  from_bits(u32.wrap(log))
}

inline fn log_of(x: LogNum) -> i32 {
  claim result == x.log()

  i32.wrap(x.bits())
}
