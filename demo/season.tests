// Grows and dates one timber at a time.
fn plain_timbers(rng: random.Rng, master: [Class], plan: Plan) -> List<Timber>? {
  var timbers = List<Timber>(), own_rng = copy rng
  for number in 1..=plan.timber_count {
    sample = growth.make_sample(edit own_rng, master, plan.ring_count) catch _ { return none }
    timbers.push(date(number, sample, master, plan))
  }

  timbers
}

test "a season's timbers are those of one at a time" (seed: u32, rings: u8, count: u8) {
  var rng = random.new(seed)
  master = growth.make_master(edit rng, 40)
  plan = Plan { ring_count: 1 + rings % 42, timber_count: count % 6 }
  if plain_timbers(rng, master, plan) is some(expected) {
    expect date_timbers(rng, master, plan) == expected
  } else {
    expect date_timbers(rng, master, plan) fails :master_too_short
  }
}

test "the earlier timber's problem is reported, even if it's found later" {
  var season = Season { rng: random.new(1) }
  master = List<Class>.filled(10, 31)
  fitting = Plan { ring_count: 5, timber_count: 9 }
  too_long = Plan { ring_count: 11, timber_count: 9 }
  expect season.grow(master, fitting) is not none and season.grow(master, too_long) is none
  expect season.problem == :master_too_short and season.grow(master, fitting) is none

  season.add(Timber { number: 1, last_year: 4, missing_count: 0, dates: [] })
  expect season.problem == :beyond_range
}
