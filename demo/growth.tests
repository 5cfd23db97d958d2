test "in every climate, the chances of all that a tree can do add up to 1" {
  for climate in 0..class_count {
    var total = missing_chance(climate)
    for width in 0..class_count {
      expect ring_chance(climate, width) > 0.0
      total += ring_chance(climate, width)
    }

    expect total.is_near(1.0, 1e-12)
  }
}

// If these disagreed, the probabilities that the demo prints would be wrong.
test "made-up trees grow as the chances say" {
  climate: Class = each(6, 16, 25)
  var rng = random.new(1)
  sample = make_sample(edit rng, List<Class>.filled(60_000, climate), 50_000)
  years = F64(50_000 + sample.missing_count)
  expect is_plausible(sample.missing_count, years * missing_chance(climate))
  for width in 0..class_count {
    expect is_plausible(
      sample.rings.count(ring => ring == width),
      years * ring_chance(climate, width),
    )
  }
}

fn is_plausible(count: Int, expected: F64) -> Bool {
  F64(count).is_near(expected, 1.0 + 4.0 * expected.sqrt())
}

test "a sample lies within the master" (seed: u32) {
  var rng = random.new(seed)
  sample = make_sample(edit rng, make_master(edit rng, 120), 100)
  expect sample.rings.size == 100
  expect 100 + sample.missing_count <= sample.last_year + 1 <= 120
}

test "a sample can't have more rings than the master has years" {
  var rng = random.new(1)
  expect make_sample(edit rng, make_master(edit rng, 10), 11) fails MasterTooShort {}
}
