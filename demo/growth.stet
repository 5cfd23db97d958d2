// The model of tree growth, and made-up chronologies and samples that follow it.
//
// Each year has a *climate*, which says how well the region's trees grew, in standard deviations
// from the mean. One tree's ring is partly that climate and partly the tree's own noise. In some
// years, mostly bad ones, a tree makes no ring at all.

import random

// Climates and ring widths are both recorded in 32 classes, each a quarter of a standard deviation
// wide. The two outer classes take everything beyond them.
pub const class_count = 32
const class_width = 0.25

pub type Class = u8 where it < class_count

// How much of one year's climate carries over to the next.
const persistence = 0.3

// How closely one tree follows the climate. Real timbers that match well have about this.
const correlation = 0.6

// The year that the sample's last ring grew in is an index into the master chronology.
pub data Sample { rings: List<Class>, last_year: Size, missing_count: Size }

// There are too few years to grow a sample in.
pub data MasterTooShort {}

// The chance that a tree makes no ring. It's 1 in 500 in an average year, and 1 in 25 when the
// climate is two standard deviations below that.
pub fn missing_chance(climate: Class) -> F64 { 1.0 / (1.0 + (6.2 + 1.5 * middle(climate)).exp()) }

const missing_chances: List<F64> = List.filled_by(class_count, i => missing_chance(u8(i)))

// The chance that a tree makes a ring of this width. With `missing_chance`, these add up to 1.
pub fn ring_chance(climate: Class, width: Class) -> F64 {
  mean = correlation * middle(climate)
  low = if width == 0 { -F64.infinity() } else { middle(width) - class_width / 2.0 }
  high = if width == class_count - 1 { F64.infinity() } else { middle(width) + class_width / 2.0 }
  noise = noise_deviation(correlation)
  (1.0 - missing_chance(climate)) * normal_between((low - mean) / noise, (high - mean) / noise)
}

// Returns each year's climate, oldest first.
pub fn make_master(edit rng: random.Rng, years: Size) -> List<Class> {
  var climate = rng.normal()
  List.filled_by(years, _ => {
    climate = follow(edit rng, climate, persistence)
    class_of(climate)
  })
}

// Grows a tree from a random year until it has this many rings.
pub fn make_sample(edit rng: random.Rng, master: [Class], ring_count: Size) -> Sample {
  require ring_count >= 1

  // Deciding first which years have no ring shows which starts leave room for the whole sample.
  var missing_years = List<Size>()
  for year, climate in master {
    if rng.chance(missing_chances[climate]) { missing_years.push(year) }
  }

  tree_rings = master.size - missing_years.size
  if tree_rings < ring_count { fail MasterTooShort {} }
  first = rng.between(0, tree_rings - ring_count)
  first_year = year_of_ring(first, missing_years)
  last_year = year_of_ring(first + ring_count - 1, missing_years)

  var rings = List<Class>(), passed = first_year - first
  for year in first_year..=last_year {
    if missing_years.get(passed) == year {
      passed += 1
    } else {
      rings.push(class_of(follow(edit rng, middle(master[year]), correlation)))
    }
  }

  Sample { rings, last_year, missing_count: last_year - first_year + 1 - ring_count }
}

// Counts rings from 0, in a tree that grew for all of the master's years.
fn year_of_ring(ring: Size, missing_years: [Size]) -> Size {
  var year = ring
  for missing in missing_years {
    if missing <= year { year += 1 }
  }

  year
}

// Returns a value that partly follows `signal`, with enough noise to keep its deviation at 1.
fn follow(edit rng: random.Rng, signal: F64, weight: F64) -> F64 {
  weight * signal + noise_deviation(weight) * rng.normal()
}

fn noise_deviation(weight: F64) -> F64 { (1.0 - weight * weight).sqrt() }

fn middle(class: Class) -> F64 { (F64(Int(class) - class_count / 2) + 0.5) * class_width }

fn class_of(value: F64) -> Class {
  u8(((value / class_width).floor() + F64(class_count / 2)).to_int_clamped(0, class_count - 1))
}

// The chance that a standard normal value is between low and high. It's worked out from the nearer
// tail, where subtracting loses no digits.
fn normal_between(low: F64, high: F64) -> F64 {
  if low >= 0.0 { upper_tail(low) - upper_tail(high) } else { upper_tail(-high) - upper_tail(-low) }
}

fn upper_tail(z: F64) -> F64 { (z / 2.0.sqrt()).erfc() / 2.0 }
