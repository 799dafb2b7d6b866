// A slow, plain planner, written from README.md and a textbook. It shares the flying with the
// program, and none of the reading, planning or printing.
import math { pi }
import ./air { Air, Row }
import ./craft { Kg }
import ./drafts { Closure, Draft, end }
import ./flight { Conditions, Flight }
import ./orbit { Elements }
import ./schedule { Burn, Pair }

pub data Outcome {
  left_kg: Kg,
  headroom_km: F64,
  pairs: List<Pair> = [],
  averages: List<F64> = [],
  due: List<Int> = [],  // the end of every revolution that called for a lift
  shortage: (Int, Kg)? = none,
  reentry: Int? = none,
  remarks: List<Remark> = [],  // in the order that they came up
}

pub type Remark =
  | early(Int, Int)       // the pair's number, and when a lift would have had to wait
  | wait(Int, List<F64>)  // its start, and every average in it

pub fn plan(
  draft: Draft,
  closures: [Closure],
  density_factor: F64,
  lifts_ahead: Bool = false,
) -> Outcome {
  var headroom_km = 0.0
  loop {
    outcome = plan_with(headroom_km, draft, closures, density_factor, lifts_ahead) else {
      headroom_km = if headroom_km == 0.0 { F64(draft.width_km) / 10.0 } else { 2.0 * headroom_km }
      continue
    }

    return outcome
  }
}

// Returns none if an average is over the ceiling after a lift.
fn plan_with(
  headroom_km: F64,
  draft: Draft,
  closures: [Closure],
  density_factor: F64,
  lifts_ahead: Bool,
) -> Outcome? {
  air = Air(drafts.air_rows.map(((height_km, kg_per_m3)) => Row { height_km, kg_per_m3 }))
  var flight = launch(draft, air, density_factor)
  var outcome = Outcome { left_kg: draft.fuel_kg(), headroom_km }, is_waiting = false
  loop {
    revolution = flight.fly_revolution() catch reentered {
      if reentered.at < end { outcome.reentry = reentered.at }
      return outcome
    }

    is_over = outcome.pairs.size > 0 and revolution.average_km > F64(draft.ceiling_km())
    if is_over and draft.aim_km() is not none { return none }
    if flight.now >= end { return outcome }
    if is_over { return none }
    if outcome.shortage is not none { continue }
    outcome.averages.push(revolution.average_km)
    usual = usual_lift(draft, headroom_km, revolution.average_km, outcome.left_kg)
    if is_due(draft, usual) { outcome.due.push(flight.now) }
    if lifts_ahead and not is_waiting and has_to_wait(draft, closures, flight.now, usual) {
      outcome.remarks.push(:wait(flight.now, []))
      is_waiting = true
    }

    if is_waiting and edit outcome.remarks.last() is some(:wait(_, averages)) {
      averages.push(revolution.average_km)
    }

    chosen = if not is_due(draft, usual) {
      if lifts_ahead { early_pair(draft, closures, flight, usual) } else { none }
    } else if can_pay(draft, usual) {
      chosen_pair(draft, closures, flight, usual)
    } else if highest_lift(draft, usual) is some(last) {
      tried(draft, closures, flight, last).map(((pair, _)) => pair)
    } else {
      outcome.shortage = (flight.now, cost_kg(hohmann(draft, usual, flight.now)))
      none
    }

    pair = chosen else continue
    if comes_down(flight, pair) { continue }
    if pair.second.at >= end { return outcome }

    flight.fly_pair(pair)
    outcome.left_kg -= cost_kg(pair)
    outcome.pairs.push(pair)
    is_waiting = false
    if pair.averts_wait_at is some(at) { outcome.remarks.push(:early(outcome.pairs.size, at)) }
  }
}

data Lift { average_km: F64, left_kg: Kg, climb_km: F64, headroom_km: F64 }

// Returns the floor and the ceiling that lifts go by.
fn lowered_band(draft: Draft, headroom_km: F64) -> (F64, F64) {
  ceiling_km = F64(draft.ceiling_km()) - headroom_km
  (min(F64(draft.floor_km), ceiling_km - F64(draft.width_km) / 2.0), ceiling_km)
}

fn is_due(draft: Draft, lift: Lift) -> Bool {
  lift.average_km < lowered_band(draft, lift.headroom_km).0
}

fn usual_lift(draft: Draft, headroom_km: F64, average_km: F64, left_kg: Kg) -> Lift {
  (_, ceiling_km) = lowered_band(draft, headroom_km)
  climb_km = match draft.aim_km() {
    some(km) if km <= ceiling_km => km - average_km
    some(_) => ceiling_km - average_km
    none => 0.9 * (ceiling_km - average_km)
  }

  Lift { average_km, left_kg, climb_km, headroom_km }
}

fn paid_pair(draft: Draft, now: Int, usual: Lift) -> Pair? {
  hohmann(draft, if can_pay(draft, usual) { usual } else { try highest_lift(draft, usual) }, now)
}

fn is_clear(closures: [Closure], pair: Pair) -> Bool {
  is_free(closures, pair.first.at) and is_free(closures, pair.second.at)
}

fn is_chance(draft: Draft, closures: [Closure], now: Int, usual: Lift) -> Bool {
  usual.climb_km >= 0.01 and paid_pair(draft, now, usual) is some(pair) and is_clear(closures, pair)
}

fn has_to_wait(draft: Draft, closures: [Closure], now: Int, usual: Lift) -> Bool {
  is_due(draft, usual)
    and paid_pair(draft, now, usual) is some(pair)
    and not is_clear(closures, pair)
}

fn early_pair(draft: Draft, closures: [Closure], flight: Flight, usual: Lift) -> Pair? {
  if not is_chance(draft, closures, flight.now, usual) { return none }

  var coasting = copy flight, next = usual
  while not is_due(draft, next) {
    revolution = coasting.fly_revolution() catch _ { return none }
    next = usual_lift(draft, usual.headroom_km, revolution.average_km, usual.left_kg)
    if is_chance(draft, closures, coasting.now, next) { return none }
    if coasting.now - flight.now > 365 * 86_400 { return none }
  }

  if not has_to_wait(draft, closures, coasting.now, next) { return none }

  Pair { ..try paid_pair(draft, flight.now, usual), averts_wait_at: coasting.now }
}

fn cost_kg(pair: Pair) -> Kg { pair.first.fuel_kg + pair.second.fuel_kg }

fn can_pay(draft: Draft, lift: Lift) -> Bool {
  lift.left_kg - cost_kg(hohmann(draft, lift, 0)) >= draft.reserve_kg()
}

// Finds the highest climb that can be paid for, a digit at a time, if it's at least 10 m.
fn highest_lift(draft: Draft, lift: Lift) -> Lift? {
  var climb_km = 0.0
  for place in reverse -12..3 {
    step_km = F64(10).powi(place)
    while can_pay(draft, Lift { ..lift, climb_km: climb_km + step_km }) { climb_km += step_km }
  }

  if climb_km >= 0.01 { Lift { ..lift, climb_km } } else { none }
}

fn chosen_pair(draft: Draft, closures: [Closure], flight: Flight, lift: Lift) -> Pair? {
  (floor_km, ceiling_km) = lowered_band(draft, lift.headroom_km)
  (usual, usual_km) = try tried(draft, closures, flight, lift)
  if usual_km > ceiling_km and draft.aim_km() is some(aim_km) {
    climb_km = lift.climb_km - (usual_km - min(aim_km, ceiling_km)) - 0.01
    if climb_km > 0.0
        and tried(draft, closures, flight, Lift { ..lift, climb_km }) is some((pair, km))
        and floor_km <= km <= ceiling_km {
      return pair
    }
  }

  if usual_km >= floor_km { return usual }
  is_doomed = comes_down(flight, usual)

  goal_km = match draft.aim_km() {
    some(km) if not is_doomed => min(km, ceiling_km)
    else => (floor_km + ceiling_km) / 2.0
  }

  var extra_km = goal_km - usual_km
  var step_km = extra_km
  for _ in 0..30 {
    step_km /= 2.0
    match tried(draft, closures, flight, Lift { ..lift, climb_km: lift.climb_km + extra_km }) {
      some((pair, _)) if comes_down(flight, pair) and not is_doomed => extra_km -= step_km
      some((_, km)) if km < floor_km => extra_km += step_km
      some((pair, km)) if km <= ceiling_km => return pair
      else => extra_km -= step_km
    }
  }

  usual
}

// Whether the craft would reenter before the pair's second burn.
fn comes_down(flight: Flight, pair: Pair) -> Bool {
  var trial = copy flight
  trial.fly_pair(pair) catch _ { return true }
  false
}

// Returns the pair and the average after it, if it can be paid for and has a start. That's the
// reentry altitude if the craft comes down.
fn tried(draft: Draft, closures: [Closure], flight: Flight, lift: Lift) -> (Pair, F64)? {
  if not can_pay(draft, lift) { return none }

  coast = hohmann(draft, lift, 0).second.at
  pair = hohmann(draft, lift, try first_free_second(closures, flight.now, coast))
  var trial = copy flight
  trial.fly_pair(pair) catch _ { return (pair, 130.0) }
  next = trial.fly_revolution() catch _ { return (pair, 130.0) }
  (pair, next.average_km)
}

fn launch(draft: Draft, air: Air, density_factor: F64) -> Flight {
  elements = Elements {
    perigee_km: F64(draft.perigee_km()),
    apogee_km: F64(draft.apogee_km()),
    inclination_deg: F64(draft.inclination_deg),
    ascending_node_deg: 40.0,
    argument_of_perigee_deg: 70.0,
    true_anomaly_deg: F64(draft.anomaly_deg),
  }

  Flight {
    conditions: Conditions { air, density_factor, drag_area_m2: 3.0, reentry_km: 130.0 },
    state: elements.state(),
    mass_kg: Kg.units(1_000_000 * draft.dry_kg) + draft.fuel_kg(),
    now: draft.start(),
  }
}

// Tries every second of the next three hours.
fn first_free_second(closures: [Closure], now: Int, coast: Int) -> Int? {
  for at in now..=now + 3 * 3600 {
    if is_free(closures, at) and is_free(closures, at + coast) { return at }
  }

  none
}

fn is_free(closures: [Closure], second: Int) -> Bool {
  closures.all(closure => 1000 * second + 999 < closure.from_ms or closure.to_ms < 1000 * second)
}

// Hohmann's closed forms, where the program takes differences of vis-viva speeds.
fn hohmann(draft: Draft, lift: Lift, at: Int) -> Pair {
  Lift { average_km, left_kg, climb_km, .. } = lift
  mu = 3.986004418e14
  low = 6_378_137.0 + 1000.0 * average_km
  high = low + 1000.0 * climb_km
  leaving = (mu / low).sqrt() * ((2.0 * high / (low + high)).sqrt() - 1.0)
  arriving = (mu / high).sqrt() * (1.0 - (2.0 * low / (low + high)).sqrt())
  coast = (pi * ((low + high).powi(3) / (8.0 * mu)).sqrt()).round().to_int() else panic("finite")
  first = rocket(draft, left_kg, at, leaving)
  Pair { average_km, first, second: rocket(draft, left_kg - first.fuel_kg, at + coast, arriving) }
}

fn rocket(draft: Draft, left_kg: Kg, at: Int, delta_v_m_s: F64) -> Burn {
  before_kg = F64(draft.dry_kg) + F64(left_kg)
  after_kg = before_kg / (delta_v_m_s / (9.80665 * F64(draft.impulse_s))).exp()
  milligrams = (1e6 * (before_kg - after_kg)).ceil().to_int() else panic("finite")
  Burn { at, delta_v_m_s, fuel_kg: Kg.units(milligrams) }
}
