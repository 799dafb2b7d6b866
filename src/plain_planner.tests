// A slow, plain planner, written from README.md and a textbook. It shares the flying with the
// program, and none of the reading, planning or printing.
import math { pi }
import ./air { Air, Row }
import ./craft { Kg }
import ./drafts { Closure, Draft, end }
import ./flight { Conditions, Flight }
import ./orbit { Elements }
import ./schedule { Burn, Pair }

pub data Outcome {
  left_kg: Kg,
  pairs: List<Pair> = [],
  averages: List<F64> = [],
  shortage: (Int, Kg)? = none,
  reentry: Int? = none,
}

pub fn plan(draft: Draft, closures: [Closure], density_factor: F64) -> Outcome {
  air = Air(drafts.air_rows.map(((height_km, kg_per_m3)) => Row { height_km, kg_per_m3 }))
  var flight = launch(draft, air, density_factor), outcome = Outcome { left_kg: draft.fuel_kg() }
  loop {
    revolution = flight.fly_revolution() catch reentered {
      if reentered.at < end { outcome.reentry = reentered.at }
      return outcome
    }

    if flight.now >= end { return outcome }
    if outcome.shortage is not none { continue }
    outcome.averages.push(revolution.average_km)
    if revolution.average_km >= F64(draft.floor_km) { continue }

    var pair = hohmann(draft, revolution.average_km, outcome.left_kg, flight.now)
    needed_kg = pair.first.fuel_kg + pair.second.fuel_kg
    if outcome.left_kg - needed_kg < draft.reserve_kg() {
      outcome.shortage = (flight.now, needed_kg)
      continue
    }

    coast = pair.second.at - pair.first.at
    start = first_chance(closures, flight.now, coast) else continue
    pair = hohmann(draft, revolution.average_km, outcome.left_kg, start)
    var trial = copy flight
    trial.fly_pair(pair) catch _ { continue }
    if pair.second.at >= end { return outcome }

    flight = copy trial
    outcome.left_kg -= needed_kg
    outcome.pairs.push(pair)
  }
}

fn launch(draft: Draft, air: Air, density_factor: F64) -> Flight {
  elements = Elements {
    perigee_km: F64(draft.perigee_km()),
    apogee_km: F64(draft.apogee_km()),
    inclination_deg: F64(draft.inclination_deg),
    ascending_node_deg: 40.0,
    argument_of_perigee_deg: 70.0,
    true_anomaly_deg: F64(draft.anomaly_deg),
  }

  Flight {
    conditions: Conditions { air, density_factor, drag_area_m2: 3.0, reentry_km: 130.0 },
    state: elements.state(),
    mass_kg: Kg.units(1_000_000 * draft.dry_kg) + draft.fuel_kg(),
    now: draft.start(),
  }
}

// Tries every second of the next three hours.
fn first_chance(closures: [Closure], now: Int, coast: Int) -> Int? {
  for at in now..=now + 3 * 3600 {
    if is_free(closures, at) and is_free(closures, at + coast) { return at }
  }

  none
}

fn is_free(closures: [Closure], second: Int) -> Bool {
  closures.all(closure => 1000 * second + 999 < closure.from_ms or closure.to_ms < 1000 * second)
}

// Hohmann's closed forms, where the program takes differences of vis-viva speeds.
fn hohmann(draft: Draft, average_km: F64, left_kg: Kg, at: Int) -> Pair {
  mu = 3.986004418e14
  low = 6_378_137.0 + 1000.0 * average_km
  high = low + 900.0 * (F64(draft.ceiling_km()) - average_km)
  leaving = (mu / low).sqrt() * ((2.0 * high / (low + high)).sqrt() - 1.0)
  arriving = (mu / high).sqrt() * (1.0 - (2.0 * low / (low + high)).sqrt())
  coast = (pi * ((low + high).powi(3) / (8.0 * mu)).sqrt()).round().to_int() else panic("finite")
  first = rocket(draft, left_kg, at, leaving)
  Pair { average_km, first, second: rocket(draft, left_kg - first.fuel_kg, at + coast, arriving) }
}

fn rocket(draft: Draft, left_kg: Kg, at: Int, delta_v_m_s: F64) -> Burn {
  before_kg = F64(draft.dry_kg) + F64(left_kg)
  after_kg = before_kg / (delta_v_m_s / (9.80665 * F64(draft.impulse_s))).exp()
  milligrams = (1e6 * (before_kg - after_kg)).ceil().to_int() else panic("finite")
  Burn { at, delta_v_m_s, fuel_kg: Kg.units(milligrams) }
}
