// The states that lie on ways to one ending. Both questions about an ending work those out forward,
// and then visit them backward.
//
// They take too much room to keep, so only some columns are kept, and the rest are worked out a
// second time when they're needed.

part of lognum

type Trellis {
  track: [u8],
  pattern: [u8],
  matched: [List<LogNum>],
  skipped: [LogNum],
  ending: Size,
  in_order: List<List<LogNum>>,
  stride: Int where it >= 1,
}
  claim is_covered(@track, @pattern, @matched, @skipped),
    @pattern.size <= @ending + 1 <= @track.size
  claim @in_order.size == @matched.size
  claim every at in 0..=@ending {
    is_in_order(@in_order[@track[at]], @pattern, @matched[@track[at]])
  }

spec fn Trellis.matching(self) -> Matching {
  Matching { track: @track, pattern: @pattern, matched: @matched, skipped: @skipped }
}

// The states before the symbol at `at`. There's one for each item that the symbol can match.
type Column<State: Plain> { at: Size, states: List<State> }

// Returns none if the pattern doesn't fit before the ending.
fn trellis_to(
  track: [u8],
  pattern: [u8],
  matched: [List<LogNum>],
  skipped: [LogNum],
  ending: Size,
) -> Trellis? {
  proved require is_covered(track, pattern, matched, skipped), ending < track.size
  claim (result is none) == (pattern.size > ending + 1)
  claim if result is some(trellis) {
    trellis.ending == ending
      and identical(trellis.matching(), Matching { track, pattern, matched, skipped })
  }

  if pattern.size > ending + 1 { return none }
  in_order = in_pattern_order(track[..ending + 1], pattern, matched)
  Trellis { track, pattern, matched, skipped, ending, in_order, stride: ending.isqrt() + 1 }
}

// The symbol at `at` can only match the items from `first` up to `end`, or the others wouldn't fit.
fn Trellis.first(self, at: Size) -> Size {
  proved require at <= @ending

  max(at + @pattern.size - 1 - @ending, 0)
}

fn Trellis.end(self, at: Size) -> Size { min(at + 1, @pattern.size) }

// The chances that the symbol at `at` matches each of those items.
fn Trellis.matches(self, at: Size) -> [LogNum] {
  proved require at <= @ending
  claim result.size == @end(at) - @first(at)
  claim every i in 0..result.size { result[i] == @matching().match_chance(at, @first(at) + i) }

  @in_order[@track[at]][@first(at)..@end(at)]
}

fn Trellis.skip(self, at: Size) -> LogNum {
  proved require at <= @ending
  claim result == @matching().skip_chance(at)

  @skipped[@track[at]]
}

// Whether to keep a column that's passed on the way to `goal`. No more than two strides of them are
// kept at once, and none is worked out more than twice.
fn Trellis.is_kept(self, at: Size, goal: Size) -> Bool { at % @stride == 0 or goal - at < @stride }

// Whether these are columns before `end`, in order, from which each of those can be worked out.
spec fn are_stacked<State: Plain>(kept: [Column<State>], end: Int) -> Bool {
  (end == 0 or (kept.size > 0 and kept[0].at == 0)) and every j in 0..kept.size {
    kept[j].at < end and every i in 0..j { kept[i].at < kept[j].at }
  }
}
