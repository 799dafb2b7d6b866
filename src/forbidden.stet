// Periods in which the engine mustn't fire, and how a pair of burns fits around them.

// Both ends are inside it. Times are seconds since the start of 1970.
pub data Period { from: Int, to: Int } where from <= to

pub spec fn is_allowed(periods: [Period], at: Int) -> Bool {
  every period in periods { at < period.from or period.to < at }
}

// Returns the first time from `soonest` to `latest` at which a burn is allowed, and so is another
// one `gap` seconds later. The periods may overlap, and be in any order.
pub fn earliest_start(periods: [Period], soonest: Int, latest: Int, gap: Int) -> Int? {
  claim if result is some(start) {
    soonest <= start <= latest and is_allowed(periods, start) and is_allowed(periods, start + gap)
  }

  // No earlier chance is passed over.
  claim every at in soonest..=latest {
    if is_allowed(periods, at) and is_allowed(periods, at + gap) {
      result is some(start) and start <= at
    }
  }

  var start = soonest
  while start <= latest {
    // Each jump skips only times at which the same period is still in the way.
    invariant every at in soonest..start {
      not (is_allowed(periods, at) and is_allowed(periods, at + gap))
    }

    if periods.first_where(period => period.covers(start)) is some(blocking) {
      start = blocking.to + 1
    } else if periods.first_where(period => period.covers(start + gap)) is some(blocking) {
      start = blocking.to + 1 - gap
    } else {
      return start
    }
  }

  none
}

fn Period.covers(self, at: Int) -> Bool { @from <= at <= @to }

test "a pair waits until neither burn is in a period, though one may lie between them" {
  periods = [Period { from: 150, to: 160 }, Period { from: 100, to: 120 }]
  expect earliest_start(periods, 90, 200, 40) == 90
  expect earliest_start(periods, 60, 200, 40) == 81
  expect earliest_start(periods, 100, 200, 10) == 121
  expect earliest_start(periods, 120, 200, 35) == 126
  expect earliest_start(periods, 120, 125, 35) is none
  expect earliest_start([], 5, 5, 35) == 5
}
