// Flies a mission outside the planner, so that a test needn't trust a forecast's own averages.
import ./flight { Conditions, Flight, Revolution, after_pair, after_revolution }
import ./mission { Case, Mission }
import ./schedule { Pair }

pub fn launched(plan: Mission, case: Case) -> Flight {
  craft = plan.craft
  conditions = Conditions {
    air: plan.air,
    density_factor: plan.density_factors.of_case(case),
    drag_area_m2: craft.area_m2 * craft.drag_coefficient,
    reentry_km: plan.reentry_km,
  }

  mass_kg = craft.dry_mass_kg + craft.fuel_kg
  Flight { conditions, state: plan.orbit.state(), mass_kg, now: plan.start }
}

pub fn first_revolution(plan: Mission, case: Case) -> (Revolution, Flight) {
  after_revolution(launched(plan, case)) else panic("it's high enough to go round")
}

// Returns the average of the revolution after the pair, or none if the craft comes down first.
pub fn average_after(flight: Flight, pair: Pair) -> F64? {
  (next, _) = try after_revolution(try after_pair(flight, pair))
  next.average_km
}

pub data ReplayedLap {
  revolution: Revolution,
  ended: Flight,  // as the revolution ended
  pairs_before: Int,
  pair: Pair?,  // that the revolution led to
}

// Flies each pair after the revolution whose average it gives, until `end` or reentry. Every pair
// that starts by then has to find its revolution, and get to its second burn.
pub fn replay(plan: Mission, case: Case, pairs: [Pair], end: Int) -> List<ReplayedLap> {
  var flight = launched(plan, case), laps = List<ReplayedLap>(), flown = 0
  while flight.now < end {
    revolution = flight.fly_revolution() catch _ { break }
    var lap = ReplayedLap { revolution, ended: flight, pairs_before: flown, pair: none }
    if pairs.get(flown) is some(pair) and pair.average_km == revolution.average_km {
      expect flight.now <= pair.first.at
      flight.fly_pair(pair)
      lap.pair = pair
      flown += 1
    }

    laps.push(lap)
  }

  expect pairs[flown..].all(pair => pair.first.at > end)
  laps
}
