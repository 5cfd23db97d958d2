// What several parts' tests share. The models that they compare with are in plain.tests.

import sim
import tasks
import ./lognum { LogNum }

// The arguments of a `slide`.
pub data Input {
  track: List<u8>,
  pattern: List<u8>,
  matched: List<List<LogNum>>,
  skipped: List<LogNum>,
}

pub fn panics(call: fn()) -> Bool {
  sim.allow_panics(1)
  tasks.isolated(() => call()) catch _ { return true }
  false
}

// What a caller can get wrong in an Input.
pub type Mistake =
  | no_mistake
  | empty_pattern
  | last_symbol_has_no_chances
  | item_has_no_chance
  | item_has_no_chance_in_unused_row
  | more_skips_than_rows

// Every one of these tracks has a place 2, and none has a place 4.
pub fn input_with(mistake: Mistake) -> Input {
  half = lognum.from_steps(-65_536)
  sound = Input { track: [0, 0, 0, 0], pattern: [0], matched: [[half]], skipped: [half] }
  match mistake {
    :no_mistake => sound
    :empty_pattern => Input { ..sound, pattern: [] }
    :last_symbol_has_no_chances => Input { ..sound, track: [0, 0, 0, 1] }
    :item_has_no_chance => Input { ..sound, pattern: [1, 0] }
    :item_has_no_chance_in_unused_row => Input {
      track: [0, 0, 0],
      pattern: [0, 1],
      matched: [[half, half], [half]],
      skipped: [half, half],
    }
    :more_skips_than_rows => Input { ..sound, skipped: [half, half] }
  }
}
