// Cutting a track off after an ending changes none of the states that lead to that ending.

part of lognum

proof fn best_is_unchanged(matching: Matching, ending: Int, at: Int, used: Int) {
  require 0 <= at <= ending < matching.track.size
  decreases at
  claim matching.up_to(ending).best(at, used) == matching.best(at, used)

  if at > 0 and used > 0 {
    best_is_unchanged(matching, ending, at - 1, used - 1)
    best_is_unchanged(matching, ending, at - 1, used)
  }
}

proof fn behind_is_unchanged(matching: Matching, ending: Int, at: Int, used: Int) {
  require 0 <= at <= ending < matching.track.size
  decreases at
  claim matching.up_to(ending).behind(at, used) == matching.behind(at, used)

  if at > 0 and used > 0 {
    behind_is_unchanged(matching, ending, at - 1, used - 1)
    behind_is_unchanged(matching, ending, at - 1, used)
  }
}

proof fn ahead_is_unchanged(matching: Matching, ending: Int, at: Int, used: Int) {
  require at >= 0, 0 <= ending < matching.track.size
  decreases ending + 1 - at
  claim matching.up_to(ending).ahead(ending, at, used) == matching.ahead(ending, at, used)

  if at <= ending {
    ahead_is_unchanged(matching, ending, at + 1, used + 1)
    ahead_is_unchanged(matching, ending, at + 1, used)
  }
}

proof fn place_is_unchanged(matching: Matching, ending: Int, at: Int, total: Int) {
  require 0 <= at <= ending < matching.track.size

  spec shorter = matching.up_to(ending)
  claim shorter.skip_share(ending, at, total) == matching.skip_share(ending, at, total)
  claim shorter.beginning_share(ending, at, total) == matching.beginning_share(ending, at, total)

  ahead_is_unchanged(matching, ending, at + 1, 1)
  prove every used in 0..matching.pattern.size {
    shorter.skipping(ending, at, used) == matching.skipping(ending, at, used)
  } by {
    // A skip joins the ways behind it to the ways ahead of it.
    behind_is_unchanged(matching, ending, at, used)
    ahead_is_unchanged(matching, ending, at + 1, used)
  }
}

internal proof fn shares_are_unchanged(matching: Matching, ending: Int) {
  require 0 <= ending < matching.track.size

  spec shorter = matching.up_to(ending)
  spec total = matching.total(ending) else 0
  claim shorter.ending(ending) == matching.ending(ending)
  claim shorter.total(ending) == matching.total(ending)
  claim shorter.beginning_shares(ending) == matching.beginning_shares(ending)
  claim every at in 0..=ending {
    shorter.skip_share(ending, at, total) == matching.skip_share(ending, at, total)
      and shorter.beginning_share(ending, at, total) == matching.beginning_share(ending, at, total)
  }

  behind_is_unchanged(matching, ending, ending, matching.pattern.size - 1)
  prove every at in 0..=ending {
    shorter.skip_share(ending, at, total) == matching.skip_share(ending, at, total)
      and shorter.beginning_share(ending, at, total) == matching.beginning_share(ending, at, total)
  } by {
    place_is_unchanged(matching, ending, at, total)
  }
}
