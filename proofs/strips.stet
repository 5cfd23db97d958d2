// Why the strips give the answer that matching.stet defines.
//
// A Run says what a strip's rows hold after each symbol, in full arithmetic. Both ways of running a
// block follow one, blocks join up into a run along the track, and that run's cells are the
// pattern's states.

part of lognum

// A strip begins with the rows `start`, and its first state is fed `entering[at]` at each symbol.
spec data Run { start: [Row], track: [u8], table: [Ratios], skips: [Factor], entering: [LogNum] }

// What row `j` holds in lane `k` after `at` symbols.
spec fn Run.cell(self, at: Int, j: Int, k: Int) -> LogNum {
  decreases (at, 0)

  if not (0 <= j < @start.size and 0 <= k < lane_count) { return zero }
  if at <= 0 { return number(@start[j][k]) }
  either(
    @before(at - 1, j, k),
    @match_chance(at - 1, j, k),
    @cell(at - 1, j, k),
    @skip_chance(at - 1),
  )
}

// The state that comes before that cell's.
spec fn Run.before(self, at: Int, j: Int, k: Int) -> LogNum {
  decreases (at, 1)

  if j > 0 { return @cell(at, j - 1, k) }
  if k > 0 { return @cell(at, @start.size - 1, k - 1) }
  @entering.get(at) else zero
}

spec fn Run.match_chance(self, at: Int, j: Int, k: Int) -> LogNum {
  symbol = @track.get(at) else return zero
  if symbol >= @table.size or symbol >= @skips.size { return zero }
  if not (0 <= j < most_rows and 0 <= k < lane_count) { return zero }
  from_steps(Int(@table[symbol][j][k]) + @skips[symbol])
}

spec fn Run.skip_chance(self, at: Int) -> LogNum {
  symbol = @track.get(at) else return zero
  if symbol >= @skips.size { zero } else { from_steps(@skips[symbol]) }
}

// Whether this is row `j` after `at` symbols, divided by `scale`.
spec fn Run.is_row(self, row: Row, at: Int, j: Int, scale: Int) -> Bool {
  every k in 0..lane_count { row[k] + scale == @cell(at, j, k).log() }
}

spec fn Run.has_rows(self, rows: [Row], at: Int) -> Bool {
  rows.size == @start.size and every j in 0..rows.size { @is_row(rows[j], at, j, 0) }
}

// Whether the column has what the last state held, up to `at`, and is untouched from there on.
spec fn Run.has_left(self, column: [LogNum], last: Spot, at: Int) -> Bool {
  column.size == @entering.size and every i in 0..column.size {
    column[i] == if i < at { @cell(i, last.row, last.lane) } else { @entering[i] }
  }
}

spec fn Run.is_inside(self, at: Int, j: Int, k: Int) -> Bool {
  0 <= at < @track.size
    and @track[at] < @table.size
    and @table.size == @skips.size
    and 0 <= j < @start.size <= most_rows
    and 0 <= k < lane_count
}

proof fn lanes_take_a_step(run: Run, at: Int, j: Int, k: Int, before: i32, here: i32, next: i32) {
  require run.is_inside(at, j, k)
  require before == run.before(at, j, k).log(), here == run.cell(at, j, k).log()

  spec skip = run.skips[run.track[at]]
  spec moved = mul_in_lanes(number(before), number(run.table[run.track[at]][j][k] + skip))

  require next == log_of(add_in_lanes(moved, mul_in_lanes(number(here), number(skip))))

  claim next == run.cell(at + 1, j, k).log()
}

// Away from the ends of the range, it makes no difference that every state is divided by the skips.
proof fn scaling_changes_nothing(
  run: Run,
  at: Int,
  j: Int,
  k: Int,
  scale: Int,
  before: i32,
  here: i32,
  next: i32,
) {
  require run.is_inside(at, j, k), at < block_size, -at * reach <= scale <= at * reach
  require before + scale == run.before(at, j, k).log(), here + scale == run.cell(at, j, k).log()
  require -safe_steps <= before <= safe_steps + at * growth
  require -safe_steps <= here <= safe_steps + at * growth

  spec skip = run.skips[run.track[at]]
  spec moved = Int(before) + run.table[run.track[at]][j][k]

  require next == max(moved, here) + gaussian.correction(u32((moved - here).abs()))

  claim next + scale + skip == run.cell(at + 1, j, k).log()
}

// A block that starts where the whole run has got to carries it `done` symbols further.
proof fn block_continues(
  whole: Run,
  start: [Row],
  entering: [LogNum],
  last: Spot,
  at: Int,
  end: Int,
  done: Int,
  rows: [Row],
  column: [LogNum],
) {
  require 0 <= at <= at + done <= end <= whole.track.size, whole.entering.size == whole.track.size
  require whole.has_rows(start, at), whole.has_left(entering, last, at)
  require column.size == entering.size
  require every i in 0..column.size {
    if i < at or i >= end { column[i] == entering[i] }
  }

  spec block = Run { ..whole, start, track: whole.track[at..end], entering: entering[at..end] }

  require block.has_rows(rows, done), block.has_left(column[at..end], last, done)

  claim whole.has_rows(rows, at + done), whole.has_left(column, last, at + done)

  prove every j in 0..rows.size {
    every k in 0..lane_count { block.cell(done, j, k) == whole.cell(at + done, j, k) }
  } by {
    same_cells(whole, block, at, done, j, k)
  }

  prove every i in at..at + done { column[i] == whole.cell(i, last.row, last.lane) } by {
    same_cells(whole, block, at, i - at, last.row, last.lane)
  }
}

proof fn same_cells(whole: Run, block: Run, from: Int, at: Int, j: Int, k: Int) {
  require 0 <= from, 0 <= at <= block.track.size, block.entering.size == block.track.size
  require from + block.track.size <= whole.track.size, whole.entering.size == whole.track.size
  require whole.has_rows(block.start, from), block.table == whole.table, block.skips == whole.skips
  require every i in 0..block.track.size {
    block.track[i] == whole.track[from + i] and block.entering[i] == whole.entering[from + i]
  }

  decreases at
  claim block.cell(at, j, k) == whole.cell(from + at, j, k)

  if at > 0 {
    same_cells(whole, block, from, at - 1, j, k)
    same_cells(whole, block, from, at - 1, j - 1, k)
    same_cells(whole, block, from, at - 1, whole.start.size - 1, k - 1)
  }
}

const empty_rows: [Row; most_rows] = [[i32.min_value(); lane_count]; most_rows]

// A run of `count` states that all start at zero.
spec fn fresh_run(
  count: Int,
  track: [u8],
  table: [Ratios],
  skips: [Factor],
  entering: [LogNum],
) -> Run {
  Run { start: empty_rows[..height_of(count)], track, table, skips, entering }
}

spec fn height_of(count: Int) -> Int {
  claim 1 <= result <= most_rows

  min(max(count, 1), strip_size).ceil_div(lane_count)
}

spec fn last_spot(count: Int) -> Spot {
  require 1 <= count <= strip_size
  claim result.row < height_of(count), place_of(count, result.row, result.lane) == count - 1

  Spot { row: (count - 1) % height_of(count), lane: (count - 1) / height_of(count) }
}

// Which of a strip's `count` states is in row `j` and lane `k`.
spec fn place_of(count: Int, j: Int, k: Int) -> Int { k * height_of(count) + j }

spec fn item_at(items: [u8], j: Int, k: Int) -> u8 {
  items.get(min(place_of(items.size, j, k), items.size - 1)) else 0
}

spec fn are_logs_of(factors: [Factor], chances: [LogNum]) -> Bool {
  factors.size == chances.size and every i in 0..factors.size { factors[i] == chances[i].log() }
}

spec fn is_laid_out(ratios: Ratios, items: [u8], by_item: [Factor], skip: Factor) -> Bool {
  every j in 0..height_of(items.size) { is_row_laid_out(ratios[j], j, items, by_item, skip) }
}

spec fn is_row_laid_out(
  row: [Ratio; lane_count],
  j: Int,
  items: [u8],
  by_item: [Factor],
  skip: Factor,
) -> Bool {
  every k in 0..lane_count { row[k] + skip == (by_item.get(item_at(items, j, k)) else 0) }
}

// Whether the column has the states for `used` items, wherever the rest of the pattern still fits.
spec fn is_column(matching: Matching, column: [LogNum], used: Int) -> Bool {
  column.size == matching.track.size and every at in 0..column.size {
    if at + (matching.pattern.size - 1 - used) < column.size {
      column[at] == matching.state(at, used)
    }
  }
}

proof fn strip_follows_pattern(
  matching: Matching,
  matches: [List<Factor>],
  skips: [Factor],
  table: [Ratios],
  done: Int,
  count: Int,
  entering: [LogNum],
  column: [LogNum],
) {
  require is_covered(matching.track, matching.pattern, matching.matched, matching.skipped)
  require 0 <= done,
    1 <= count <= strip_size,
    done + count < matching.pattern.size <= matching.track.size
  require are_logs_of(skips, matching.skipped), matches.size == skips.size, table.size == skips.size
  require every symbol in 0..table.size { are_logs_of(matches[symbol], matching.matched[symbol]) }

  spec items = matching.pattern[done..done + count]

  require every symbol in 0..table.size {
    is_laid_out(table[symbol], items, matches[symbol], skips[symbol])
  }

  require is_column(matching, entering, done), column.size == entering.size

  spec end = matching.track.size - (matching.pattern.size - 1 - done - count)
  spec run = fresh_run(count, matching.track[done..end], table, skips, entering[done..end])
  spec last = last_spot(count)

  require run.has_left(column[done..end], last, end - done)
  require every at in 0..done { column[at] == entering[at] }

  claim is_column(matching, column, done + count)

  prove every at in 0..end - done {
    every j in 0..height_of(count) {
      every k in 0..lane_count {
        if place_of(count, j, k) < count {
          run.match_chance(at, j, k)
            == matching.match_chance(done + at, done + place_of(count, j, k))
        }
      }
    }
  } by {
    spec item = matching.pattern[done + place_of(count, j, k)]
    prove item_at(items, j, k) == item
  }

  prove every at in done..end { column[at] == matching.state(at, done + count) } by {
    cell_is_state(matching, run, done, count, at - done, last.row, last.lane)
  }
}

// The last `count` numbers that enter a run are stale, but they never get as far as its last state.
proof fn cell_is_state(
  matching: Matching,
  run: Run,
  done: Int,
  count: Int,
  at: Int,
  j: Int,
  k: Int,
) {
  require 0 <= done, 1 <= count <= strip_size, run.start == empty_rows[..height_of(count)]
  require run.entering.size == run.track.size
  require every i in 0..run.track.size - count { run.entering[i] == matching.state(done + i, done) }
  require every i in 0..run.track.size { run.skip_chance(i) == matching.skip_chance(done + i) }
  require every i in 0..run.track.size {
    every row in 0..height_of(count) {
      every lane in 0..lane_count {
        if place_of(count, row, lane) < count {
          run.match_chance(i, row, lane)
            == matching.match_chance(done + i, done + place_of(count, row, lane))
        }
      }
    }
  }

  spec place = place_of(count, j, k)

  require 0 <= j < height_of(count), 0 <= k < lane_count, place < count
  require 0 <= at <= run.track.size - count + place
  decreases at

  claim run.cell(at, j, k) == matching.state(done + at, done + place + 1)

  if at > 0 {
    cell_is_state(matching, run, done, count, at - 1, j, k)
    if j > 0 {
      cell_is_state(matching, run, done, count, at - 1, j - 1, k)
    } else if k > 0 {
      cell_is_state(matching, run, done, count, at - 1, height_of(count) - 1, k - 1)
    }
  }
}
