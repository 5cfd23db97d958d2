// The states that lie on ways to one ending. Both questions about an ending work those out forward,
// and then visit them backward.
//
// They take too much room to keep, so only some columns are kept, and the rest are worked out a
// second time when they're needed.

part of lognum

// The track stops at the ending. Bounds in this file are in a `where` or a plain `require`, since a
// build uses those to drop guards from each step of a walk.
type Trellis {
  track: [u8],
  pattern: [u8],
  matched: [List<LogNum>],
  skipped: [LogNum],
  ending: Size,
  in_order: List<List<LogNum>>,
  stride: Int where it >= 1,
} where 1 <= pattern.size <= track.size and track.size == ending + 1
  claim is_covered(@track, @pattern, @matched, @skipped)
  claim @in_order.size == @matched.size
  claim every at in 0..=@ending {
    is_in_order(@in_order[@track[at]], @pattern, @matched[@track[at]])
  }

spec fn Trellis.matching(self) -> Matching {
  Matching { track: @track, pattern: @pattern, matched: @matched, skipped: @skipped }
}

// A state's likelihood, as one of the questions holds it. `likeliest_way` joins the two ways into a
// state by taking the better, and `shares` by adding them.
trait State: Plain {
  // The state of a way that has yet to begin, whose likelihood is one.
  start() -> Self

  after_match(self, chance: LogNum) -> Self
    proved require @has_headroom()

  // Sets out[i] to before[i] × matches[i], joined with here[i] × skip.
  join_each(edit out: [Self], before: [Self], matches: [LogNum], here: [Self], skip: LogNum)
    require before.size == out.size, matches.size == out.size, here.size == out.size
    proved require every i in 0..out.size { before[i].has_headroom() and here[i].has_headroom() }

  // Whether this can be multiplied by any chance without overflowing.
  spec has_headroom(self) -> Bool

  // Whether this is what matching.stet gives for `used` items before the symbol at `at`.
  spec is_right(self, matching: Matching, at: Int, used: Int) -> Bool
}

// The states before the symbol at `at`. There's one for each item that the symbol can match.
type Column<S: State> { at: Size, states: List<S> }

fn Trellis.new(track: [u8], pattern: [u8], matched: [List<LogNum>], skipped: [LogNum]) -> Trellis {
  require 1 <= pattern.size <= track.size
  proved require is_covered(track, pattern, matched, skipped)
  claim result.ending == track.size - 1
  claim identical(result.matching(), Matching { track, pattern, matched, skipped })

  (ending, in_order) = (track.size - 1, in_pattern_order(track, pattern, matched))
  Trellis { track, pattern, matched, skipped, ending, in_order, stride: ending.isqrt() + 1 }
}

// The symbol at `at` can only match the items from `first` up to `end`, or the others wouldn't fit.
fn Trellis.first(self, at: Size) -> Size {
  require at <= @ending

  max(at + @pattern.size - 1 - @ending, 0)
}

fn Trellis.end(self, at: Size) -> Size { min(at + 1, @pattern.size) }

// The chances that the symbol at `at` matches each of those items.
fn Trellis.matches(self, at: Size) -> [LogNum] {
  require at <= @ending
  claim result.size == @end(at) - @first(at)
  claim every i in 0..result.size { result[i] == @matching().match_chance(at, @first(at) + i) }

  @in_order[@track[at]][@first(at)..@end(at)]
}

fn Trellis.skip(self, at: Size) -> LogNum {
  require at <= @ending
  claim result == @matching().skip_chance(at)

  @skipped[@track[at]]
}

// The columns that are kept at the start of a walk, which is just the first.
fn first_kept<S: State>() -> List<Column<S>> { [Column { at: 0, states: [S.start()] }] }

// Returns the column at `goal`, from the last one that was kept. Goals have to count down by one.
fn Trellis.pop_column<S: State>(self, edit kept: List<Column<S>>, goal: Size) -> Column<S> {
  require goal <= @ending
  proved require are_stacked(kept, goal + 1), every column in kept { @has_column(column) }
  claim terminates
  claim result.at == goal, @has_column(result)
  claim are_stacked(kept, goal), every column in kept { @has_column(column) }

  var column = kept.pop() else panic("the first column is kept until it's the goal")
  while column.at < goal {
    decreases goal - column.at

    next = @next_column(column)
    if @is_kept(column.at, goal) { kept.push(column) }
    column = next
  }

  column
}

fn Trellis.next_column<S: State>(self, column: Column<S>) -> Column<S> {
  require column.at < @ending
  proved require @has_column(column)
  claim result.at == column.at + 1, @has_column(result)

  (at, states) = (column.at, column.states[..])
  (matches, skip, last) = (@matches(at), @skip(at), states.size - 1)

  // The first state stays at one for as long as a way can still begin.
  var next = List.filled(@end(at + 1) - @first(at + 1), S.start())
  edit moved = next[@first(at) + 1 - @first(at + 1)..]
  S.join_each(edit moved[..last], states[..last], matches[..last], states[1..], skip)
  if moved.size > last { moved[last] = states[last].after_match(matches[last]) }
  Column { at: at + 1, states: next }
}

// Whether to keep a column that's passed on the way to `goal`. No more than two strides of them are
// kept at once, and none is worked out more than twice.
fn Trellis.is_kept(self, at: Size, goal: Size) -> Bool { at % @stride == 0 or goal - at < @stride }

spec fn Trellis.has_column<S: State>(self, column: Column<S>) -> Bool {
  column.at <= @ending
    and column.states.size == @end(column.at) - @first(column.at)
    and every i in 0..column.states.size {
      column.states[i].is_right(@matching(), column.at, @first(column.at) + i)
    }
}

// Whether these are columns before `end`, in order, from which each of those can be worked out.
spec fn are_stacked<S: State>(kept: [Column<S>], end: Int) -> Bool {
  (end == 0 or (kept.size > 0 and kept[0].at == 0)) and every j in 0..kept.size {
    kept[j].at < end and every i in 0..j { kept[i].at < kept[j].at }
  }
}
