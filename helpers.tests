// What several parts' tests share. The models that they compare with are in plain.tests.

import random
import sim
import tasks
import ./lognum { LogNum, from_steps, zero }

// The arguments of a `slide`.
pub data Input {
  track: List<u8>,
  pattern: List<u8>,
  matched: List<List<LogNum>>,
  skipped: List<LogNum>,
}

// Draws an input with three kinds of symbol and two of item.
pub fn draw_input(
  edit rng: random.Rng,
  track_size: Size,
  pattern_size: Size,
  draw_chance: fn(edit random.Rng) -> LogNum,
) -> Input {
  Input {
    track: List.filled_by(track_size, _ => u8(rng.below(3))),
    pattern: List.filled_by(pattern_size, _ => u8(rng.below(2))),
    matched: List.filled_by(3, _ => List.filled_by(2, _ => draw_chance(edit rng))),
    skipped: List.filled_by(3, _ => draw_chance(edit rng)),
  }
}

// Draws one that's small enough to list all its ways. One chance in eight is zero, and the others'
// logarithms are from `low` to `high` times `unit` steps.
pub fn draw_small_input(seed: u32, size: u8, low: Int, high: Int, unit: Int) -> Input {
  var rng = random.new(seed)
  pattern_size = 1 + rng.below(6)
  draw_input(edit rng, 1 + size % 11, pattern_size, (edit source) => {
    if source.below(8) == 0 { zero } else { from_steps(source.between(low, high) * unit) }
  })
}

pub fn panics(call: fn()) -> Bool {
  sim.allow_panics(1)
  tasks.isolated(() => call()) catch _ { return true }
  false
}

// What a caller can get wrong in an Input.
pub type Mistake =
  | no_mistake
  | empty_pattern
  | last_symbol_has_no_chances
  | item_has_no_chance
  | item_has_no_chance_in_unused_row
  | more_skips_than_rows

// Every one of these tracks has a place 2, and none has a place 4.
pub fn input_with(mistake: Mistake) -> Input {
  half = from_steps(-65_536)
  sound = Input { track: [0, 0, 0, 0], pattern: [0], matched: [[half]], skipped: [half] }
  match mistake {
    :no_mistake => sound
    :empty_pattern => Input { ..sound, pattern: [] }
    :last_symbol_has_no_chances => Input { ..sound, track: [0, 0, 0, 1] }
    :item_has_no_chance => Input { ..sound, pattern: [1, 0] }
    :item_has_no_chance_in_unused_row => Input {
      track: [0, 0, 0],
      pattern: [0, 1],
      matched: [[half, half], [half]],
      skipped: [half, half],
    }
    :more_skips_than_rows => Input { ..sound, skipped: [half, half] }
  }
}
