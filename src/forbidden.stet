// Periods in which the engine mustn't fire, and how a pair of burns fits around them.
import cost

// Both ends are inside it. Times are seconds since the start of 1970.
pub data Period { from: Int, to: Int } where from <= to

// A mission may have a period in every orbit, and every revolution asks about them. So the list is
// private, and each question has a limit on its steps that doesn't depend on the list's length.
pub type Periods { list: List<Period> }

// The periods may overlap, and be in any order.
pub fn Periods.new(given: [Period]) -> Periods {
  claim every at: Int { is_allowed(result, at) == is_outside(given, at) }

  Periods { list: copy given }
}

spec fn is_outside(periods: [Period], at: Int) -> Bool {
  every period in periods { at < period.from or period.to < at }
}

pub spec fn is_allowed(periods: Periods, at: Int) -> Bool { is_outside(periods.list, at) }

// Some period ends at `at` or later.
pub spec fn go_on_to(periods: Periods, at: Int) -> Bool {
  any period in periods.list { at <= period.to }
}

pub fn Periods.are_over(self, at: Int) -> Bool {
  claim result == not go_on_to(self, at + 1)
  claim cost.steps() <= 100

  @list.all(period => period.to <= at)
}

// Returns the first time from `soonest` to `latest` at which a burn is allowed, and so is another
// one `gap` seconds later.
pub fn earliest_start(periods: Periods, soonest: Int, latest: Int, gap: Int) -> Int? {
  claim if result is some(start) {
    soonest <= start <= latest and is_allowed(periods, start) and is_allowed(periods, start + gap)
  }

  // No earlier chance is passed over.
  claim every at in soonest..=latest {
    if is_allowed(periods, at) and is_allowed(periods, at + gap) {
      result is some(start) and start <= at
    }
  }

  var start = soonest
  while start <= latest {
    // Each jump skips only times at which the same period is still in the way.
    invariant every at in soonest..start {
      not (is_allowed(periods, at) and is_allowed(periods, at + gap))
    }

    if periods.covering(start) is some(blocking) {
      start = blocking.to + 1
    } else if periods.covering(start + gap) is some(blocking) {
      start = blocking.to + 1 - gap
    } else {
      return start
    }
  }

  none
}

fn Periods.covering(self, at: Int) -> Period? {
  claim if result is some(period) {
    period.from <= at <= period.to and @list.has(period)
  } else {
    is_allowed(self, at)
  }

  claim cost.steps() <= 100

  @list.first_where(period => period.from <= at <= period.to)
}

test "a pair waits until neither burn is in a period, though one may lie between them" {
  periods = Periods([Period { from: 150, to: 160 }, Period { from: 100, to: 120 }])
  expect earliest_start(periods, 90, 200, 40) == 90
  expect earliest_start(periods, 60, 200, 40) == 81
  expect earliest_start(periods, 100, 200, 10) == 121
  expect earliest_start(periods, 120, 200, 35) == 126
  expect earliest_start(periods, 120, 125, 35) is none
  expect earliest_start(Periods([]), 5, 5, 35) == 5
}
