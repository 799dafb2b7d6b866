// Flies a mission under one case of the atmosphere, lifting the orbit whenever it sinks.
import ./craft { Kg }
import ./flight { Conditions, Flight }
import ./forbidden { earliest_start, is_allowed }
import ./lift { plan_lift }
import ./mission { Case, Mission }
import ./schedule { Pair, Schedule }

// How long a planned pair may wait for a forbidden period. After a longer wait, it's planned again
// from a newer average. This is longer than any low orbit's revolution, so no chance is missed.
const longest_wait_seconds = 3 * 3600

const least_headroom_km = 0.01  // the finest altitude that the report shows

// The first pair that the fuel above the reserve couldn't pay for.
pub data Shortage { at: Int, needed_kg: Kg }

pub data Extremes { lowest_km: F64, highest_km: F64 }

pub data Forecast {
  case: Case,
  headroom_km: F64,  // how far under the ceiling the lifts take the band to end
  schedule: Schedule,
  averages: Extremes? = none,  // of the revolutions up to the shortage
  shortage: Shortage? = none,
  reentry: Int? = none,
}

// Forecasts what happens before `end`.
//
// Even with no burn, an average drifts up and down as the bulge turns the perigee: by meters on a
// round orbit, and by kilometers on an oval one near an inclination of 63.4°. Whether that outruns
// the drag is only known by flying, so if it takes a lifted orbit over the ceiling, the mission is
// flown again with more headroom. That ends, since with enough headroom nothing is lifted.
pub fn forecast(mission: Mission, case: Case, end: Int) -> Forecast {
  // The schedule's own claims are about this craft's fuel and reserve.
  claim result.schedule.loaded_kg == mission.craft.fuel_kg
  claim result.schedule.reserve_kg == mission.craft.reserve_kg

  // Only a whole revolution's average below the floor leads to a pair.
  claim every pair in result.schedule.pairs { pair.average_km < mission.band.floor_km }

  // No burn falls in a forbidden period.
  claim every pair in result.schedule.pairs {
    is_allowed(mission.forbidden, pair.first.at) and is_allowed(mission.forbidden, pair.second.at)
  }

  // Every burn is after the start, and before the end and any reentry.
  claim every pair in result.schedule.pairs {
    mission.start < pair.first.at and pair.second.at < (result.reentry else end)
  }

  // The fuel is only said to run out when a pair would touch the reserve.
  claim if result.shortage is some(shortage) {
    result.schedule.left_kg - shortage.needed_kg < mission.craft.reserve_kg
  }

  width_km = mission.band.ceiling_km - mission.band.floor_km
  var headroom_km = 0.0
  loop {
    if attempt(mission, case, end, headroom_km) is some(outlook) { return outlook }
    headroom_km = max(2.0 * headroom_km, max(width_km / 10.0, least_headroom_km))
  }
}

// Returns none as soon as an average is over the ceiling after a lift.
fn attempt(mission: Mission, case: Case, end: Int, headroom_km: F64) -> Forecast? {
  var flight = launch(mission, case)
  var outlook = Forecast { case, headroom_km, schedule: Schedule(mission.craft) }
  loop {
    invariant outlook.reentry is none and mission.start <= flight.now
    invariant every booked in outlook.schedule.pairs {
      mission.start < booked.first.at and booked.second.at <= flight.now and booked.second.at < end
    }

    revolution = flight.fly_revolution() catch reentered {
      if reentered.at < end { outlook.reentry = reentered.at }
      break
    }

    if flight.now >= end { break }

    was_lifted = not outlook.schedule.pairs.is_empty()
    if was_lifted and revolution.average_km > mission.band.ceiling_km { return none }

    // The orbit only sinks further after a shortage, so no later pair would be any cheaper.
    if outlook.shortage is not none { continue }

    outlook.averages = widened(outlook.averages, revolution.average_km)
    lift = plan_lift(
      revolution, mission.band, mission.craft, flight.mass_kg, flight.now, headroom_km,
    ) else continue
    if not outlook.schedule.can_afford(lift) {
      outlook.shortage = Shortage { at: flight.now, needed_kg: lift.fuel_kg() }
      continue
    }

    latest = flight.now + longest_wait_seconds
    start =
      earliest_start(mission.forbidden, flight.now, latest, lift.coast_seconds()) else continue
    pair = lift.moved_to(start)
    flight = after_pair(flight, pair) else continue
    if flight.now >= end { break }
    outlook.schedule.book(pair)
  }

  outlook
}

// Tries the pair on a copy of the flight. Returns none if the craft would reenter before the second
// burn, since it's then no use starting.
fn after_pair(flight: Flight, pair: Pair) -> Flight? {
  proved require flight.now <= pair.first.at
  claim if result is some(later) { later.now == pair.second.at }

  var trial = flight
  trial.fly_pair(pair) catch _ { return none }
  trial
}

fn widened(extremes: Extremes?, km: F64) -> Extremes {
  so_far = extremes else return Extremes { lowest_km: km, highest_km: km }
  Extremes { lowest_km: min(so_far.lowest_km, km), highest_km: max(so_far.highest_km, km) }
}

fn launch(mission: Mission, case: Case) -> Flight {
  craft = mission.craft
  Flight {
    conditions: Conditions {
      air: mission.air,
      density_factor: mission.density_factors.of_case(case),
      drag_area_m2: craft.area_m2 * craft.drag_coefficient,
      reentry_km: mission.reentry_km,
    },
    state: mission.orbit.state(),
    mass_kg: craft.dry_mass_kg + craft.fuel_kg,
    now: mission.start,
  }
}
