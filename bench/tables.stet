// The tables of chances that the benchmarks give as `matched`.

import lognum { LogNum }

// Item i is matched by symbols[i] with the chance `same`, and by any other symbol with `other`.
pub fn pairing(symbols: [u8], row_count: Size, same: LogNum, other: LogNum) -> List<List<LogNum>> {
  var matched = List.filled(row_count, List.filled(symbols.size, other))
  for item, symbol in symbols { matched[symbol][item] = same }
  matched
}

// The same, where each symbol is paired with the item of its own number.
pub fn diagonal(count: Size, same: LogNum, other: LogNum) -> List<List<LogNum>> {
  pairing(List.filled_by(count, symbol => u8(symbol)), count, same, other)
}
