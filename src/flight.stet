// Flies a craft through the air, and averages its altitude over each revolution.
//
// Times are whole seconds since the start of 1970, in UTC.
import ./air { Air }
import ./craft { Kg }
import ./earth
import ./orbit { State }
import ./schedule { Burn, Pair }

const step_seconds = 60

// What stays the same for a whole flight.
pub data Conditions {
  air: read Air,
  density_factor: F64,
  drag_area_m2: F64,  // the area times the drag coefficient
  reentry_km: F64,
}

pub data Flight { conditions: Conditions, state: State, mass_kg: Kg, now: Int }

// Any call that moves a flight on may fail with this.
pub data Reentered { at: Int }

// Only a flight that has gone all the way round can make one, so whatever decides from a Revolution
// never sees the altitude of a single moment.
pub type Revolution { pub readonly average_km: F64 }

// Flies once round the Earth. That's measured by the angle swept, and not from node to node, since
// an orbit over the equator has no nodes.
pub fn Flight.fly_revolution(edit self) -> Revolution {
  claim @now > old @now and @mass_kg == old @mass_kg
  claim if fails Reentered { at } { at == @now }

  var angle_left = @state.revolution_angle(), steps = 0.0, altitude_sum = 0.0
  var altitude = earth.altitude_km(@state.position)
  loop {
    from = @state.position
    next_altitude = @step(step_seconds)
    angle = from.cross(@state.position).length().atan2(from.dot(@state.position))

    // Part of the last step is past the end of the revolution, and mustn't count.
    share = min(angle_left / angle, 1.0)
    altitude_sum += share * (altitude + (next_altitude - altitude) * share / 2.0)
    steps += share
    angle_left -= angle
    if angle_left <= 0.0 { return Revolution { average_km: altitude_sum / steps } }

    altitude = next_altitude
  }
}

// Flies a copy of the flight once round, for claims. Returns none if the craft reenters.
pub fn after_revolution(flight: Flight) -> (Revolution, Flight)? {
  var later = flight
  revolution = later.fly_revolution() catch _ { return none }
  (revolution, later)
}

// Flies on to each of the burns, and fires it.
pub fn Flight.fly_pair(edit self, pair: Pair) {
  proved require @now <= pair.first.at
  claim if succeeds { @now == pair.second.at }
  claim if succeeds {
    @mass_kg == old @mass_kg - pair.first.fuel_kg - pair.second.fuel_kg
  }

  @fly_burn(pair.first)
  @fly_burn(pair.second)
}

// Tries the pair on a copy of the flight. Returns none if the craft would reenter before the second
// burn, since it's then no use starting.
pub fn after_pair(flight: Flight, pair: Pair) -> Flight? {
  proved require flight.now <= pair.first.at
  claim if result is some(later) { later.now == pair.second.at }

  var trial = flight
  trial.fly_pair(pair) catch _ { return none }
  trial
}

fn Flight.fly_burn(edit self, burn: Burn) {
  while @now < burn.at { _ = @step(min(burn.at - @now, step_seconds)) }
  @state.velocity *= 1.0 + burn.delta_v_m_s / 1000.0 / @state.velocity.length()
  @mass_kg -= burn.fuel_kg
}

// Takes half of the drag before gravity's step and half after it. Returns the new altitude.
fn Flight.step(edit self, seconds: Int) -> F64 {
  span = F64(seconds)
  @drag(earth.altitude_km(@state.position), span / 2.0)
  @state.coast(span)
  altitude = earth.altitude_km(@state.position)
  @drag(altitude, span / 2.0)
  @now += seconds
  if altitude.is_nan() {
    panic("the mission's ranges should keep the position finite")
  }

  if altitude <= @conditions.reentry_km { fail Reentered { at: @now } }

  altitude
}

// This solves dv/dt = -k v² exactly, so even the thickest air can stop a craft but never turn it
// back.
fn Flight.drag(edit self, altitude_km: F64, seconds: F64) {
  density = @conditions.air.density(altitude_km) * @conditions.density_factor
  loss_per_km = 1000.0 * density * @conditions.drag_area_m2 / (2.0 * F64(@mass_kg))
  wind = earth.wind(@state.position)
  through_air = @state.velocity - wind
  @state.velocity = wind + through_air / (1.0 + loss_per_km * through_air.length() * seconds)
}
