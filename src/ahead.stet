// Sees where a forbidden period gets in the way of a lift, and plans an early pair ahead of it.
//
// Each function takes a flight, and the revolution that it has just ended.
import ./flight { Flight, Revolution, after_revolution }
import ./forbidden { any_ends_at_or_after, earliest_start, is_allowed }
import ./lift { Departure, pays_for_10_m }
import ./mission { Mission }
import ./schedule { Pair }

const look_ahead_seconds = 365 * 24 * 3600

// Returns the pair to fly though no lift is due, if this is the last chance before one has to wait.
pub fn early_pair(
  mission: Mission,
  headroom_km: F64,
  revolution: Revolution,
  flight: Flight,
) -> Pair? {
  claim identical(result, pair_to_fly_early(mission, headroom_km, revolution, flight))

  // Looking ahead flies each revolution twice, which is no use once the last period is over.
  if mission.forbidden.are_over(flight.now) { return none }

  pair = try chance(mission, headroom_km, revolution, flight)
  Pair { ..pair, averts_wait_at: try wait_ahead(mission, headroom_km, flight) }
}

// Coasts on, and returns when the next lift falls due if it has to wait and no chance comes first.
// Since it stops at a chance, the look aheads between two pairs never fly the same stretch twice.
fn wait_ahead(mission: Mission, headroom_km: F64, flight: Flight) -> Int? {
  claim result == next_wait(mission, headroom_km, flight, flight.now + 365 * 24 * 3600)

  var later = copy flight
  loop {
    invariant next_wait(mission, headroom_km, later, flight.now + look_ahead_seconds)
      == next_wait(mission, headroom_km, flight, flight.now + look_ahead_seconds)

    revolution = later.fly_revolution() catch _ { return none }
    if later.now > flight.now + look_ahead_seconds { return none }
    if Departure(mission, headroom_km, revolution, later).is_due() {
      return if has_to_wait(mission, headroom_km, revolution, later) { later.now } else { none }
    }

    if chance(mission, headroom_km, revolution, later) is not none { return none }
  }
}

// Returns the revolution's pair if it climbs at least 10 m, is paid for and can start at once.
fn chance(mission: Mission, headroom_km: F64, revolution: Revolution, flight: Flight) -> Pair? {
  claim (result is not none) == is_chance(mission, headroom_km, revolution, flight)
  claim result is none or identical(result, pair_for(mission, headroom_km, revolution, flight))

  if not Departure(mission, headroom_km, revolution, flight).has_room() { return none }

  pair = try pair_for(mission, headroom_km, revolution, flight)
  if can_start(mission, pair) { pair } else { none }
}

// Whether a lift is due and paid for, but a forbidden period keeps it from starting at once.
pub fn has_to_wait(
  mission: Mission,
  headroom_km: F64,
  revolution: Revolution,
  flight: Flight,
) -> Bool {
  claim result == is_blocked(mission, headroom_km, revolution, flight)

  Departure(mission, headroom_km, revolution, flight).is_due()
    and pair_for(mission, headroom_km, revolution, flight) is some(pair)
    and not can_start(mission, pair)
}

// Returns the usual pair from this revolution, or a last pair if that would touch the reserve.
pub fn pair_for(
  mission: Mission,
  headroom_km: F64,
  revolution: Revolution,
  flight: Flight,
) -> Pair? {
  spec kept_kg = mission.craft.dry_mass_kg + mission.craft.reserve_kg
  claim if result is some(pair) {
    pair.first.at == flight.now and flight.mass_kg - pair.fuel_kg() >= kept_kg
  } else {
    not pays_for_10_m(Departure(mission, headroom_km, revolution, flight))
  }

  Departure(mission, headroom_km, revolution, flight).affordable().pair()
}

fn can_start(mission: Mission, pair: Pair) -> Bool {
  claim result == is_clear(mission, pair)

  earliest_start(mission.forbidden, pair.first.at, pair.first.at, pair.coast_seconds()) is not none
}

// What the claims mean.

pub spec fn is_clear(mission: Mission, pair: Pair) -> Bool {
  is_allowed(mission.forbidden, pair.first.at) and is_allowed(mission.forbidden, pair.second.at)
}

pub spec fn is_chance(
  mission: Mission,
  headroom_km: F64,
  revolution: Revolution,
  flight: Flight,
) -> Bool {
  lowered_km = mission.band.ceiling_km - headroom_km
  climb_km = match mission.band.aim_km {
    some(km) => min(km, lowered_km) - revolution.average_km
    none => 0.9 * (lowered_km - revolution.average_km)
  }

  climb_km >= 0.01
    and pair_for(mission, headroom_km, revolution, flight) is some(pair)
    and is_clear(mission, pair)
}

// A lift is due, and has to wait.
pub spec fn is_blocked(
  mission: Mission,
  headroom_km: F64,
  revolution: Revolution,
  flight: Flight,
) -> Bool {
  revolution.average_km < mission.band.lowered(headroom_km).floor_km
    and pair_for(mission, headroom_km, revolution, flight) is some(pair)
    and not is_clear(mission, pair)
}

// When a coasting craft's next lift falls due, if that's by `latest`, it has to wait, and neither a
// chance nor reentry comes first.
pub spec fn next_wait(mission: Mission, headroom_km: F64, flight: Flight, latest: Int) -> Int? {
  decreases latest - flight.now
  claim if result is some(at) {
    flight.now < at <= latest and any_ends_at_or_after(mission.forbidden, at)
  }

  (revolution, later) = try after_revolution(flight)
  if later.now > latest { return none }
  if is_blocked(mission, headroom_km, revolution, later) { return later.now }
  if revolution.average_km < mission.band.lowered(headroom_km).floor_km { return none }
  if is_chance(mission, headroom_km, revolution, later) { return none }

  next_wait(mission, headroom_km, later, latest)
}

pub spec fn pair_to_fly_early(
  mission: Mission,
  headroom_km: F64,
  revolution: Revolution,
  flight: Flight,
) -> Pair? {
  if not is_chance(mission, headroom_km, revolution, flight) { return none }

  at = try next_wait(mission, headroom_km, flight, flight.now + 365 * 24 * 3600)
  Pair { ..try pair_for(mission, headroom_km, revolution, flight), averts_wait_at: at }
}
