// The states that lie on ways to one ending. Both questions about an ending work those out forward,
// and then visit them backward.
//
// They take too much room to keep, so only some columns are kept, and the rest are worked out a
// second time when they're needed.

part of lognum

type Trellis {
  track: [u8],
  pattern: [u8],
  matched: [List<LogNum>],
  skipped: [LogNum],
  ending: Size,
  in_order: List<List<LogNum>>,
  stride: Int where it >= 1,
}

// The states before the symbol at `at`. There's one for each item that the symbol can match.
type Column<State: Plain> { at: Size, states: List<State> }

// Returns none if the pattern doesn't fit before the ending.
fn trellis_to(
  track: [u8],
  pattern: [u8],
  matched: [List<LogNum>],
  skipped: [LogNum],
  ending: Size,
) -> Trellis? {
  if pattern.size > ending + 1 { return none }
  in_order = matched.map(by_item => pattern.map(item => by_item[item]))
  Trellis { track, pattern, matched, skipped, ending, in_order, stride: ending.isqrt() + 1 }
}

// The symbol at `at` can only match the items from `first` up to `end`, or the others wouldn't fit.
fn Trellis.first(self, at: Size) -> Size { max(at + @pattern.size - 1 - @ending, 0) }

fn Trellis.end(self, at: Size) -> Size { min(at + 1, @pattern.size) }

// The chances that the symbol at `at` matches each of those items.
fn Trellis.matches(self, at: Size) -> [LogNum] { @in_order[@track[at]][@first(at)..@end(at)] }

fn Trellis.skip(self, at: Size) -> LogNum { @skipped[@track[at]] }

// Whether to keep a column that's passed on the way to `goal`. No more than two strides of them are
// kept at once, and none is worked out more than twice.
fn Trellis.is_kept(self, at: Size, goal: Size) -> Bool { at % @stride == 0 or goal - at < @stride }
