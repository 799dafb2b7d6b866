// Decides whether an orbit needs lifting, and works out the pair of burns that does it.
import math { pi }
import ./band { Band }
import ./craft { Craft, Kg }
import ./earth
import ./flight { Revolution }
import ./schedule { Burn, Pair }

const standard_gravity = 9.80665  // m/s²

const least_climb_km = 0.01  // of a last pair or an early one

// The search for a last pair goes nearly as fine as an F64 can. A millimeter would do for the
// climb, but could leave milligrams unspent.
const search_width_km = 1e-11

// Returns the Hohmann transfer that this revolution calls for, if any, beginning at `start`. It
// aims `extra_km` higher than usual, to make up for the air or for the transfer's own error.
pub fn plan_lift(
  revolution: Revolution,
  band: Band,
  craft: Craft,
  mass_kg: Kg,
  start: Int,
  headroom_km: F64 = 0.0,
  extra_km: F64 = 0.0,
) -> Pair? {
  claim (result is not none) == (revolution.average_km < band.lowered(headroom_km).floor_km)
  claim if result is some(pair) { is_worked_out(revolution, craft, mass_kg, start, pair) }
  claim if result is some(pair) {
    to = target_km(revolution, band, headroom_km, extra_km)
    identical(pair, hohmann(revolution, craft, mass_kg, start, to))
  }

  if not band.lowered(headroom_km).calls_for_lift(revolution.average_km) { return none }

  hohmann(revolution, craft, mass_kg, start, target_km(revolution, band, headroom_km, extra_km))
}

// Whether the usual transfer from this revolution climbs at least 10 m.
pub fn has_room(revolution: Revolution, band: Band, headroom_km: F64) -> Bool {
  band.lowered(headroom_km).usual_climb_km(revolution.average_km) >= least_climb_km
}

// Whether a transfer that aims `extra_km` higher than usual, which may be negative, goes up at all.
pub fn still_climbs(revolution: Revolution, band: Band, headroom_km: F64, extra_km: F64) -> Bool {
  target_km(revolution, band, headroom_km, extra_km) > earth.radius_km + revolution.average_km
}

// Returns the usual transfer from this revolution, whether or not a lift is due, or a last pair if
// that's too dear. Returns none if `usable_kg` pays for neither.
pub fn plan_affordable_lift(
  revolution: Revolution,
  band: Band,
  craft: Craft,
  mass_kg: Kg,
  start: Int,
  headroom_km: F64,
  usable_kg: Kg,
) -> Pair? {
  spec wanted =
    hohmann(revolution, craft, mass_kg, start, target_km(revolution, band, headroom_km, 0.0))
  claim if wanted.fuel_kg() <= usable_kg {
    identical(result, some(wanted))
  } else if result is some(pair) {
    is_highest(revolution, craft, mass_kg, start, usable_kg, pair)
  } else {
    not pays_for_10_m(revolution, craft, mass_kg, start, usable_kg)
  }

  claim if result is some(pair) {
    pair.fuel_kg() <= usable_kg and is_worked_out(revolution, craft, mass_kg, start, pair)
  }

  usual = hohmann(revolution, craft, mass_kg, start, target_km(revolution, band, headroom_km, 0.0))
  if usual.fuel_kg() <= usable_kg { return usual }

  plan_last_lift(revolution, band, craft, mass_kg, start, headroom_km, usable_kg)
}

// Returns the transfer that climbs highest on `usable_kg`, which is too little for the usual lift.
// Returns none if it would climb less than 10 m.
pub fn plan_last_lift(
  revolution: Revolution,
  band: Band,
  craft: Craft,
  mass_kg: Kg,
  start: Int,
  headroom_km: F64,
  usable_kg: Kg,
) -> Pair? {
  proved require hohmann(
    revolution,
    craft,
    mass_kg,
    start,
    target_km(revolution, band, headroom_km, 0.0),
  ).fuel_kg() > usable_kg
  claim (result is not none) == pays_for_10_m(revolution, craft, mass_kg, start, usable_kg)
  claim if result is some(pair) {
    pair.fuel_kg() <= usable_kg and is_highest(revolution, craft, mass_kg, start, usable_kg, pair)
  }

  claim if result is some(pair) { is_worked_out(revolution, craft, mass_kg, start, pair) }

  var reached_km = earth.radius_km + revolution.average_km + least_climb_km
  var best = hohmann(revolution, craft, mass_kg, start, reached_km)
  if best.fuel_kg() > usable_kg { return none }

  var too_far_km = target_km(revolution, band, headroom_km, 0.0)
  while too_far_km - reached_km > search_width_km {
    invariant identical(best, hohmann(revolution, craft, mass_kg, start, reached_km))
    invariant best.fuel_kg() <= usable_kg
    invariant is_worked_out(revolution, craft, mass_kg, start, best)
    invariant not (reached_km < earth.radius_km + revolution.average_km + least_climb_km)
    invariant hohmann(revolution, craft, mass_kg, start, too_far_km).fuel_kg() > usable_kg

    middle_km = reached_km + (too_far_km - reached_km) / 2.0
    pair = hohmann(revolution, craft, mass_kg, start, middle_km)
    if pair.fuel_kg() <= usable_kg {
      reached_km = middle_km
      best = pair
    } else {
      too_far_km = middle_km
    }
  }

  best
}

// The pair is for this revolution and this start, and each burn is paid for at the mass that the
// craft has as it fires.
spec fn is_worked_out(
  revolution: Revolution,
  craft: Craft,
  mass_kg: Kg,
  start: Int,
  pair: Pair,
) -> Bool {
  Pair { average_km, first, second, averts_wait_at } = pair
  average_km == revolution.average_km
    and averts_wait_at is none
    and first.at == start
    and first.fuel_kg == burn(craft, mass_kg, first.at, first.delta_v_m_s).fuel_kg
    and second.fuel_kg
      == burn(craft, mass_kg - first.fuel_kg, second.at, second.delta_v_m_s).fuel_kg
}

pub spec fn pays_for_10_m(
  revolution: Revolution,
  craft: Craft,
  mass_kg: Kg,
  start: Int,
  usable_kg: Kg,
) -> Bool {
  to = earth.radius_km + revolution.average_km + 0.01
  hohmann(revolution, craft, mass_kg, start, to).fuel_kg() <= usable_kg
}

// The pair is a transfer of at least 10 m, and one that's at most a millimeter higher is too dear.
// The comparisons are negated since the prover doesn't know that an average is finite. `hohmann`
// panics on any distance that isn't.
pub spec fn is_highest(
  revolution: Revolution,
  craft: Craft,
  mass_kg: Kg,
  start: Int,
  usable_kg: Kg,
  pair: Pair,
) -> Bool {
  pays_for_10_m(revolution, craft, mass_kg, start, usable_kg) and any to: F64 {
    identical(pair, hohmann(revolution, craft, mass_kg, start, to))
      and not (to < earth.radius_km + revolution.average_km + 0.01)
      and any too_far: F64 {
        not (too_far - to > 1e-6)
          and hohmann(revolution, craft, mass_kg, start, too_far).fuel_kg() > usable_kg
      }
  }
}

// Returns how far from the Earth's center a lift aims.
fn target_km(revolution: Revolution, band: Band, headroom_km: F64, extra_km: F64) -> F64 {
  earth.radius_km
    + revolution.average_km
    + band.lowered(headroom_km).usual_climb_km(revolution.average_km)
    + extra_km
}

// Where the usual transfer goes, to within a millimeter. The limits are far beyond any low orbit.
pub proof fn goes_to_the_aim(revolution: Revolution, band: Band, headroom_km: F64) {
  require 0.0 <= revolution.average_km <= 1e5 and 0.0 <= headroom_km <= 1e5

  spec to_km = target_km(revolution, band, headroom_km, 0.0) - earth.radius_km
  spec lowered_km = band.ceiling_km - headroom_km
  claim if band.aim_km is some(km) {
    (to_km - if km <= lowered_km { km } else { lowered_km }).abs() <= 1e-6
  }

  // Whatever the aim and the headroom, a lift that's due never heads down, or over the ceiling.
  claim if revolution.average_km < band.lowered(headroom_km).floor_km {
    revolution.average_km - 1e-6 <= to_km <= band.ceiling_km + 1e-6
  }
}

// Returns the transfer from the revolution's average to a circle `to` km from the Earth's center.
//
// Two nearly equal burns, half an orbit apart, leave the orbit's shape as it was. So the pair can
// begin at any point of the orbit.
fn hohmann(revolution: Revolution, craft: Craft, mass_kg: Kg, start: Int, to: F64) -> Pair {
  claim is_worked_out(revolution, craft, mass_kg, start, result)

  average_km = revolution.average_km
  from = earth.radius_km + average_km
  transfer = (from + to) / 2.0
  half_period = pi * (transfer.powi(3) / earth.gravity_parameter).sqrt()
  coast_seconds = half_period.round().to_int(1, 86_400) else panic("a low orbit takes a few hours")

  first = burn(craft, mass_kg, start, speed_m_s(from, transfer) - speed_m_s(from, from))
  second = burn(
    craft,
    mass_kg - first.fuel_kg,
    start + coast_seconds,
    speed_m_s(to, to) - speed_m_s(to, transfer),
  )
  Pair { average_km, first, second }
}

// The vis-viva equation.
fn speed_m_s(distance_km: F64, semi_major_axis_km: F64) -> F64 {
  1000.0 * (earth.gravity_parameter * (2.0 / distance_km - 1.0 / semi_major_axis_km)).sqrt()
}

// The rocket equation. The fuel is rounded up, so the schedule never counts on more than is there.
fn burn(craft: Craft, mass_kg: Kg, at: Int, delta_v_m_s: F64) -> Burn {
  exhaust_m_s = craft.specific_impulse_s * standard_gravity
  spent_share = -(-delta_v_m_s / exhaust_m_s).expm1()
  fuel_kg = Kg.from_float(F64(mass_kg) * spent_share, :up) else panic("it's a share of the mass")
  Burn { at, delta_v_m_s, fuel_kg }
}
