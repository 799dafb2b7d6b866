// Sees where a forbidden period gets in the way of a lift.
import ./flight { Flight, Revolution }
import ./forbidden { earliest_start }
import ./lift { plan_affordable_lift }
import ./mission { Mission }
import ./schedule { Pair }

// Whether the revolution that the flight has just ended calls for a lift that's paid for, but that
// a forbidden period keeps from starting at this very second.
pub fn has_to_wait(
  mission: Mission,
  headroom_km: F64,
  revolution: Revolution,
  flight: Flight,
) -> Bool {
  revolution.average_km < mission.band.trigger_km(headroom_km)
    and pair_for(mission, headroom_km, revolution, flight) is some(pair)
    and not can_start(mission, pair)
}

fn pair_for(mission: Mission, headroom_km: F64, revolution: Revolution, flight: Flight) -> Pair? {
  Mission { band, craft, .. } = mission
  usable_kg = flight.mass_kg - craft.dry_mass_kg - craft.reserve_kg
  plan_affordable_lift(revolution, band, craft, flight.mass_kg, flight.now, headroom_km, usable_kg)
}

fn can_start(mission: Mission, pair: Pair) -> Bool {
  earliest_start(mission.forbidden, pair.first.at, pair.first.at, pair.coast_seconds()) is not none
}
