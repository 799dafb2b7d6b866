// Periods in which the engine mustn't fire, and how a pair of burns fits around them.

// Both ends are inside it. Times are seconds since the start of 1970.
pub data Period { from: Int, to: Int } where from <= to

// A mission may have a period in every orbit, and every revolution asks about them. So the list is
// private, and nothing here reads through it once it's built.
pub type Periods { list: List<Period> }
  // They're in time order, and none overlaps another.
  claim is_in_order(@list)

// The periods may overlap, and be in any order.
pub fn Periods.new(given: [Period]) -> Periods {
  claim every at: Int { is_allowed(result, at) == is_outside(given, at) }

  sorted = given.sorted_by(period => period.from)
  var list = List<Period>()
  for done, period in sorted {
    invariant every kept in list {
      every later in done..sorted.size { kept.from <= sorted[later].from }
    }

    invariant every at: Int { is_outside(list, at) == is_outside(sorted[..done], at) }

    if edit list.last() is some(last) and period.from <= last.to + 1 {
      last.to = max(last.to, period.to)
    } else {
      list.push(period)
    }
  }

  Periods { list }
}

spec fn is_in_order(periods: [Period]) -> Bool {
  every later in 0..periods.size {
    every earlier in 0..later { periods[earlier].to < periods[later].from }
  }
}

spec fn is_outside(periods: [Period], at: Int) -> Bool {
  every period in periods { at < period.from or period.to < at }
}

pub spec fn is_allowed(periods: Periods, at: Int) -> Bool { is_outside(periods.list, at) }

pub spec fn any_ends_at_or_after(periods: Periods, at: Int) -> Bool {
  any period in periods.list { at <= period.to }
}

pub fn Periods.are_over(self, at: Int) -> Bool {
  claim result == not any_ends_at_or_after(self, at + 1)

  not (@list.last() is some(last) and at < last.to)
}

// Returns the first time from `soonest` to `latest` at which a burn is allowed, and so is another
// one `gap` seconds later.
pub fn earliest_start(periods: Periods, soonest: Int, latest: Int, gap: Int) -> Int? {
  claim if result is some(start) {
    soonest <= start <= latest and is_allowed(periods, start) and is_allowed(periods, start + gap)
  }

  // No earlier start is passed over.
  claim every at in soonest..=latest {
    if is_allowed(periods, at) and is_allowed(periods, at + gap) {
      result is some(start) and start <= at
    }
  }

  var start = soonest
  while start <= latest {
    // Each jump skips only times at which the same period is still in the way.
    invariant every at in soonest..start {
      not (is_allowed(periods, at) and is_allowed(periods, at + gap))
    }

    if periods.covering(start) is some(blocking) {
      start = blocking.to + 1
    } else if periods.covering(start + gap) is some(blocking) {
      start = blocking.to + 1 - gap
    } else {
      return start
    }
  }

  none
}

fn Periods.covering(self, at: Int) -> Period? {
  claim if result is some(period) {
    period.from <= at <= period.to and @list.has(period)
  } else {
    is_allowed(self, at)
  }

  next = try @list.get(@list.partition_point(period => period.to < at))
  if next.from <= at { next } else { none }
}
