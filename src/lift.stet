// Works out the pairs of burns that could lift an orbit, and which of them the fuel pays for.
//
// A radius is a distance from the Earth's center, and never an altitude.
import math { pi }
import ./band { Band, LoweredBand }
import ./craft { Craft, Kg }
import ./earth
import ./flight { Flight, Revolution }
import ./mission { Mission }
import ./schedule { Burn, Pair }

const standard_gravity = 9.80665  // m/s²

const least_climb_km = 0.01  // of a last pair or an early one

// The search for a last pair goes nearly as fine as an F64 can. A millimeter would do for the
// climb, but could leave milligrams unspent.
const search_width_km = 1e-11

// The end of a revolution, with all that's needed to work out a pair that starts there.
pub data Departure { revolution: Revolution, at: Int, band: LoweredBand, craft: Craft, mass_kg: Kg }

pub fn Departure.new(
  mission: Mission,
  headroom_km: F64,
  revolution: Revolution,
  flight: Flight,
) -> Departure {
  // The other claims rely on these, since they make their departures here too.
  claim identical(result.revolution, revolution) and identical(result.craft, mission.craft)
  claim result.at == flight.now and result.mass_kg == flight.mass_kg
  claim identical(result.band, mission.band.lowered(headroom_km))

  Departure {
    revolution,
    at: flight.now,
    band: mission.band.lowered(headroom_km),
    craft: mission.craft,
    mass_kg: flight.mass_kg,
  }
}

pub fn Departure.is_due(self) -> Bool { @revolution.average_km < @band.floor_km }

// Whether the usual pair climbs at least 10 m.
pub fn Departure.has_room(self) -> Bool {
  @band.usual_climb_km(@revolution.average_km) >= least_climb_km
}

// Whether the pair leaves the reserve untouched.
pub fn Departure.can_afford(self, pair: Pair) -> Bool {
  claim result == (cost_kg(pair) <= spare_kg(self))

  pair.fuel_kg() <= @mass_kg - @craft.dry_mass_kg - @craft.reserve_kg
}

pub fn Departure.from_radius_km(self) -> F64 { earth.radius_km + @revolution.average_km }

pub fn Departure.usual_radius_km(self) -> F64 {
  @from_radius_km() + @band.usual_climb_km(@revolution.average_km)
}

pub fn Departure.usual_pair(self) -> Pair {
  claim is_worked_out(self, result)
  claim identical(result, @pair_to(@usual_radius_km()))

  @pair_to(@usual_radius_km())
}

pub type Affordable = usual(Pair) | last(Pair) | neither

pub fn Affordable.pair(self) -> Pair? {
  match self {
    :usual(pair) | :last(pair) => pair
    :neither => none
  }
}

// Returns the usual pair, or else a last pair if that's too dear, whether or not a lift is due.
pub fn Departure.affordable(self) -> Affordable {
  spec wanted = @pair_to(@usual_radius_km())
  claim (result is :usual(_)) == (cost_kg(wanted) <= spare_kg(self))
  claim match result {
    :usual(pair) => identical(pair, wanted)
    :last(pair) => is_highest(self, pair)
    :neither => not pays_for_10_m(self)
  }

  claim if result.pair() is some(pair) {
    cost_kg(pair) <= spare_kg(self) and is_worked_out(self, pair)
  }

  usual = @usual_pair()
  if @can_afford(usual) { return :usual(usual) }

  if @last_pair() is some(last) { :last(last) } else { :neither }
}

// Returns the pair that climbs highest on the spare fuel, or none if that's less than 10 m.
fn Departure.last_pair(self) -> Pair? {
  proved require cost_kg(@pair_to(@usual_radius_km())) > spare_kg(self)
  claim (result is not none) == pays_for_10_m(self)
  claim if result is some(pair) { cost_kg(pair) <= spare_kg(self) and is_highest(self, pair) }
  claim if result is some(pair) { is_worked_out(self, pair) }

  var paid_radius_km = @from_radius_km() + least_climb_km
  var best = @pair_to(paid_radius_km)
  if not @can_afford(best) { return none }

  var too_dear_radius_km = @usual_radius_km()
  while too_dear_radius_km - paid_radius_km > search_width_km {
    invariant identical(best, @pair_to(paid_radius_km))
    invariant not (paid_radius_km < @from_radius_km() + least_climb_km)
    invariant cost_kg(@pair_to(too_dear_radius_km)) > spare_kg(self)

    radius_km = paid_radius_km + (too_dear_radius_km - paid_radius_km) / 2.0
    pair = @pair_to(radius_km)
    if @can_afford(pair) {
      paid_radius_km = radius_km
      best = pair
    } else {
      too_dear_radius_km = radius_km
    }
  }

  best
}

// Returns the Hohmann transfer from the revolution's average to a circle of this radius.
//
// Two nearly equal burns, half an orbit apart, leave the orbit's shape as it was. So the pair can
// begin at any point of the orbit.
pub fn Departure.pair_to(self, to_radius_km: F64) -> Pair {
  claim is_worked_out(self, result)

  from_radius_km = @from_radius_km()
  semi_major_axis_km = (from_radius_km + to_radius_km) / 2.0
  half_period = pi * (semi_major_axis_km.powi(3) / earth.gravity_parameter).sqrt()
  coast_seconds = half_period.round().to_int(1, 86_400) else panic("a low orbit takes a few hours")

  leaving_m_s =
    speed_m_s(from_radius_km, semi_major_axis_km) - speed_m_s(from_radius_km, from_radius_km)
  arriving_m_s = speed_m_s(to_radius_km, to_radius_km) - speed_m_s(to_radius_km, semi_major_axis_km)
  first = burn(@craft, @mass_kg, @at, leaving_m_s)
  second = burn(@craft, @mass_kg - first.fuel_kg, @at + coast_seconds, arriving_m_s)
  Pair { average_km: @revolution.average_km, first, second }
}

// The vis-viva equation.
fn speed_m_s(radius_km: F64, semi_major_axis_km: F64) -> F64 {
  1000.0 * (earth.gravity_parameter * (2.0 / radius_km - 1.0 / semi_major_axis_km)).sqrt()
}

// The rocket equation. The fuel is rounded up, so the schedule never counts on more than is there.
fn burn(craft: Craft, mass_kg: Kg, at: Int, delta_v_m_s: F64) -> Burn {
  exhaust_m_s = craft.specific_impulse_s * standard_gravity
  spent_share = -(-delta_v_m_s / exhaust_m_s).expm1()
  fuel_kg = Kg.from_float(F64(mass_kg) * spent_share, :up) else panic("it's a share of the mass")
  Burn { at, delta_v_m_s, fuel_kg }
}

// What the claims mean.

pub spec fn cost_kg(pair: Pair) -> Kg { pair.first.fuel_kg + pair.second.fuel_kg }

pub spec fn spare_kg(departure: Departure) -> Kg {
  departure.mass_kg - departure.craft.dry_mass_kg - departure.craft.reserve_kg
}

// The pair is for this revolution and this start, and each burn is paid for at the mass that the
// craft has as it fires.
spec fn is_worked_out(departure: Departure, pair: Pair) -> Bool {
  Departure { revolution, at, craft, mass_kg, .. } = departure
  Pair { average_km, first, second, averts_wait_at } = pair
  average_km == revolution.average_km
    and averts_wait_at is none
    and first.at == at
    and first.fuel_kg == burn(craft, mass_kg, first.at, first.delta_v_m_s).fuel_kg
    and second.fuel_kg
      == burn(craft, mass_kg - first.fuel_kg, second.at, second.delta_v_m_s).fuel_kg
}

pub spec fn pays_for_10_m(departure: Departure) -> Bool {
  radius_km = earth.radius_km + departure.revolution.average_km + 0.01
  cost_kg(departure.pair_to(radius_km)) <= spare_kg(departure)
}

// The pair is a transfer of at least 10 m, and one that's at most a millimeter higher is too dear.
// The comparisons are negated since the prover doesn't know that an average is finite. `pair_to`
// panics on any radius that isn't.
pub spec fn is_highest(departure: Departure, pair: Pair) -> Bool {
  pays_for_10_m(departure) and any radius_km: F64 {
    identical(pair, departure.pair_to(radius_km))
      and not (radius_km < earth.radius_km + departure.revolution.average_km + 0.01)
      and any too_dear_radius_km: F64 {
        not (too_dear_radius_km - radius_km > 1e-6)
          and cost_kg(departure.pair_to(too_dear_radius_km)) > spare_kg(departure)
      }
  }
}

// Where the usual pair goes, to within a millimeter. The limits are far beyond any low orbit.
pub proof fn goes_to_the_aim(departure: Departure, band: Band, headroom_km: F64) {
  spec average_km = departure.revolution.average_km

  require identical(departure.band, band.lowered(headroom_km))
  require 0.0 <= average_km <= 1e5 and 0.0 <= headroom_km <= 1e5

  spec to_km = departure.usual_radius_km() - earth.radius_km
  spec lowered_km = band.ceiling_km - headroom_km
  claim if band.aim_km is some(km) {
    (to_km - if km <= lowered_km { km } else { lowered_km }).abs() <= 1e-6
  }

  // Whatever the aim and the headroom, a lift that's due never heads down, or over the ceiling.
  claim if average_km < departure.band.floor_km {
    average_km - 1e-6 <= to_km <= band.ceiling_km + 1e-6
  }
}
