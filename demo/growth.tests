test "in every climate, the chances of all that a tree can do add up to 1" {
  for climate in u8(0)..class_count {
    var total = missing_chance(climate)
    for width in u8(0)..class_count {
      expect ring_chance(climate, width) > 0.0
      total += ring_chance(climate, width)
    }

    expect total.is_near(1.0, 1e-12)
  }
}

// If these disagreed, the probabilities that the demo prints would be wrong.
test "made-up trees grow as the chances say" {
  climate: Class = each(6, 16, 25)
  var rng = random.new(1)
  sample = make_sample(edit rng, List<Class>.filled(60_000, climate), 50_000)
  years = F64(50_000 + sample.missing_count)
  expect is_plausible(sample.missing_count, years * missing_chance(climate))
  for width in u8(0)..class_count {
    expect is_plausible(
      sample.rings.count(ring => ring == width),
      years * ring_chance(climate, width),
    )
  }
}

fn is_plausible(count: Int, expected: F64) -> Bool {
  F64(count).is_near(expected, 1.0 + 4.0 * expected.sqrt())
}

test "a sample lies within the master" (seed: u32) {
  var rng = random.new(seed)
  sample = make_sample(edit rng, make_master(edit rng, 120), 100)
  expect sample.rings.size == 100
  expect 100 + sample.missing_count <= sample.last_year + 1 <= 120
}

test "a sample can't have more rings than the master has years" {
  var rng = random.new(1)
  expect make_sample(edit rng, make_master(edit rng, 10), 11) fails MasterTooShort {}
}

// Lists the year of every ring, where the real one lists the few years that have none.
fn plain_sample(edit rng: random.Rng, master: [Class], ring_count: Size) -> Sample? {
  var ring_years = List<Size>()
  for year, climate in master {
    if not rng.chance(missing_chance(climate)) { ring_years.push(year) }
  }

  if ring_years.size < ring_count { return none }
  first = rng.between(0, ring_years.size - ring_count)
  years = ring_years[first..first + ring_count]
  last_year = years[ring_count - 1]
  Sample {
    rings: years.map(year => class_of(follow(edit rng, middle(master[year]), correlation))),
    last_year,
    missing_count: last_year - years[0] + 1 - ring_count,
  }
}

test "a sample is the plain version's" (seed: u32, master: List<Class>, count: u8) {
  var rng = random.new(seed), plain_rng = random.new(seed)
  ring_count = 1 + count % (master.size + 1)
  if plain_sample(edit plain_rng, master, ring_count) is some(expected) {
    expect make_sample(edit rng, master, ring_count) == expected
  } else {
    expect make_sample(edit rng, master, ring_count) fails MasterTooShort {}
  }

  expect rng.next() == plain_rng.next()
}
