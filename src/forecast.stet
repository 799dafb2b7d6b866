// Flies a mission under one case of the atmosphere, lifting the orbit whenever it sinks.
import ./ahead {
  early_pair, has_to_wait, is_blocked, is_chance, is_clear, next_wait, pair_for, pair_to_fly_early,
}
import ./craft { Kg }
import ./flight { Conditions, Flight, Revolution, after_revolution }
import ./forbidden { earliest_start, go_on_to, is_allowed }
import ./lift { Departure, cost_kg, departure_of, is_highest, pays_for_10_m, spare_kg }
import ./mission { Case, Mission }
import ./schedule { Pair, Schedule }

part promises, waiting

// How long a planned pair may wait for a forbidden period. After a longer wait, it's planned again
// from a newer average. This is longer than any low orbit's revolution, so no chance is missed.
const longest_wait_seconds = 3 * 3600

// How many times the search for a larger lift halves its range. That takes 1,000 km down to 1 mm.
const most_halvings = 30

const shrink_margin_km = 0.01  // how far under the aim a shrunken pair should land

// The first lift for which there's too little fuel even for a last pair.
pub data Shortage { at: Int, needed_kg: Kg }  // The usual pair needs this much.

pub data Extremes { lowest_km: F64, highest_km: F64 }

// It starts as a revolution ends whose lift has to wait, and lasts until the next pair or the end
// of the upkeep.
pub data Wait { from: Int, lowest_km: F64 }

pub data Forecast {
  case: Case,
  headroom_km: F64,  // how far under the ceiling the lifts take the band to end
  schedule: Schedule,
  averages: Extremes? = none,  // of the revolutions up to the shortage
  waits: List<Wait> = [],      // only kept if the mission lifts ahead
  unmet_from: Int? = none,     // when a lift first fell due that no pair or shortage has followed
  shortage: Shortage? = none,
  reentry: Int? = none,
  laps: ProofOnly<List<Lap>> = proof_only([]),
}

// Forecasts what happens before `end`.
//
// Even with no burn, an average drifts up and down as the bulge turns the perigee: by meters on a
// round orbit, and by kilometers on an oval one near an inclination of 63.4°. Whether that outruns
// the drag is only known by flying, so if it takes a lifted orbit over the ceiling, the mission is
// flown again with more headroom. That ends, since with enough headroom nothing is lifted.
pub fn forecast(mission: Mission, case: Case, end: Int) -> Forecast {
  claim is_safe(mission, end, result)
  claim is_unbroken(mission, case, end, result.laps) and is_finished(mission, case, end, result)
  claim lists_what_was_flown(end, result)
  claim lifts_when_due(mission, result)
  claim runs_out_when_due(mission, result)
  claim hides_no_lift(mission, result)
  claim gets_lighter(mission, result.laps)
  claim stays_under_ceiling(mission, result.laps)
  claim if mission.band.aim_km is not none { ends_under_ceiling(mission, case, end, result) }
  claim if mission.lifts_ahead { only_waits_if_it_must(mission, result) }

  // There's only headroom if the average goes over the ceiling with none, and with one step less.
  claim result.headroom_km == 0.0 or attempt(mission, case, end, 0.0).went_over
  claim result.headroom_km == 0.0 or any less_km: F64 {
    identical(result.headroom_km, mission.band.more_headroom(less_km))
      and attempt(mission, case, end, less_km).went_over
  }

  var headroom_km = 0.0
  loop {
    tried = attempt(mission, case, end, headroom_km)
    if not tried.went_over {
      proof no_chance_is_missed(mission, case, end, tried.outlook)
      return tried.outlook
    }

    headroom_km = mission.band.more_headroom(headroom_km)
  }
}

// An attempt stops as soon as an average goes over the ceiling after a lift.
data Attempt { outlook: Forecast, went_over: Bool }

fn attempt(mission: Mission, case: Case, end: Int, headroom_km: F64) -> Attempt {
  claim is_safe(mission, end, result.outlook)
  claim is_unbroken(mission, case, end, result.outlook.laps)
  claim lists_what_was_flown(end, result.outlook)
  claim lifts_when_due(mission, result.outlook)
  claim starts_if_clear(mission, result.outlook)
  claim runs_out_when_due(mission, result.outlook)
  claim hides_no_lift(mission, result.outlook)
  claim gets_lighter(mission, result.outlook.laps)
  claim stays_under_ceiling(mission, result.outlook.laps)
  claim result.outlook.case == case and identical(result.outlook.headroom_km, headroom_km)
  claim if result.went_over { goes_over_next(mission, case, result.outlook) }
  claim if not result.went_over { is_finished(mission, case, end, result.outlook) }
  claim if not result.went_over and mission.band.aim_km is not none {
    ends_under_ceiling(mission, case, end, result.outlook)
  }

  var flight = launch(mission, case)
  var outlook = Forecast { case, headroom_km, schedule: Schedule(mission.craft) }
  while flight.now < end {
    invariant outlook.reentry is none and mission.start <= flight.now
    invariant every booked in outlook.schedule.pairs { booked.second.at <= flight.now }
    invariant flight.now >= end
      or flight.mass_kg == mission.craft.dry_mass_kg + outlook.schedule.left_kg
    invariant every lap in outlook.laps { lap.ended.now <= flight.now }
    invariant if outlook.shortage is some(shortage) { shortage.at <= flight.now }
    invariant identical(flight, left_off(mission, case, outlook.laps, outlook.laps.size))

    invariant lifts_when_due(mission, outlook)
    invariant starts_if_clear(mission, outlook)
    invariant runs_out_when_due(mission, outlook)
    invariant hides_no_lift(mission, outlook)
    invariant flight.mass_kg
      == mission.craft.dry_mass_kg + mission.craft.fuel_kg - outlook.laps.sum(done => used_kg(done))
    invariant if flight.now < end and outlook.schedule.pairs.is_empty() {
      every lap in outlook.laps { lap.pair is none }
    }

    revolution = flight.fly_revolution() catch reentered {
      if reentered.at < end { outlook.reentry = reentered.at }
      break
    }

    // An aim may leave no room for a transfer's error, so the last pair is checked even if its next
    // average is past the end.
    if (flight.now < end or mission.band.aim_km is not none)
        and not outlook.schedule.pairs.is_empty()
        and revolution.average_km > mission.band.ceiling_km {
      return Attempt { outlook, went_over: true }
    }

    if flight.now >= end { break }

    spec ended = flight
    pair = outlook.tend(mission, revolution, edit flight)
    outlook.laps = proof_only(outlook.laps + [Lap { revolution, ended, pair, resumed: flight }])
    if pair is some(flown) and flight.now < end {
      outlook.schedule.book(flown)
      outlook.unmet_from = none
    }
  }

  Attempt { outlook, went_over: false }
}

// Does what a revolution calls for. Returns the pair, if one was flown.
fn Forecast.tend(
  edit self,
  mission: Mission,
  revolution: Revolution,
  edit flight: Flight,
) -> Pair? {
  claim flight.mass_kg == old flight.mass_kg - if result is some(pair) { cost_kg(pair) } else { 0 }
  claim if result is some(pair) { is_called_for(mission, pair) and is_clear(mission, pair) }

  // A shortage ends the upkeep for good.
  if @shortage is not none { return none }

  @averages = widened(@averages, revolution.average_km)
  if mission.lifts_ahead { @track_waits(mission, revolution, flight) }

  departure = Departure(mission, @headroom_km, revolution, flight)
  if not departure.is_due() {
    if not mission.lifts_ahead { return none }

    early = try early_pair(mission, @headroom_km, revolution, flight)
    flight = try after_pair(flight, early)
    return early
  }

  if @unmet_from is none { @unmet_from = flight.now }
  pair = match departure.affordable() {
    :usual(lift) => {
      usual = try when_allowed(mission, lift)
      @resized_pair(mission, revolution, flight, usual) else usual
    }
    :last(lift) => try when_allowed(mission, lift)
    :neither => {
      @shortage = Shortage { at: flight.now, needed_kg: departure.usual_pair().fuel_kg() }
      @unmet_from = none
      return none
    }
  }

  flight = try after_pair(flight, pair)
  pair
}

// Adds the revolution to the wait that's going on, or starts one if its lift has to wait.
fn Forecast.track_waits(edit self, mission: Mission, revolution: Revolution, flight: Flight) {
  if edit @waits.last() is some(wait)
      and not (@schedule.pairs.last() is some(pair) and pair.first.at >= wait.from) {
    wait.lowest_km = min(wait.lowest_km, revolution.average_km)
  } else if has_to_wait(mission, @headroom_km, revolution, flight) {
    @waits.push(Wait { from: flight.now, lowest_km: revolution.average_km })
  }
}

// Returns a larger or smaller pair that puts the next average in the band, if the usual one would
// miss it. Returns none if there's no need, or if none is found that can be paid for and flown.
fn Forecast.resized_pair(
  self,
  mission: Mission,
  revolution: Revolution,
  flight: Flight,
  usual: Pair,
) -> Pair? {
  proved require flight.now <= usual.first.at
  claim if result is some(pair) {
    cost_kg(pair) <= spare_kg(departure_of(mission, @headroom_km, revolution, flight))
      and may_replace(mission, @headroom_km, revolution, flight, usual, pair)
  }

  departure = Departure(mission, @headroom_km, revolution, flight)
  band = departure.band
  usual_km = average_after(flight, usual) else {
    lack_km = band.middle_km() - flight.conditions.reentry_km
    return @larger_pair(mission, revolution, flight, lack_km, is_rescue: true)
  }

  if usual_km < band.floor_km {
    return @larger_pair(mission, revolution, flight, (band.aim_km else band.middle_km()) - usual_km)
  }

  if not (usual_km > band.ceiling_km) { return none }

  cut_km = usual_km - (try band.aim_km) + shrink_margin_km
  radius_km = departure.usual_radius_km() - cut_km
  if not (radius_km > departure.from_radius_km()) { return none }

  pair = try flyable_pair(mission, departure, radius_km)
  if average_after(flight, pair) is some(km) and band.floor_km <= km <= band.ceiling_km {
    pair
  } else {
    none
  }
}

// The air goes on pulling the orbit down while a pair waits and is flown. A higher orbit meets less
// air, so the size that makes up for that is only known by flying. The first try adds `lack_km`.
//
// It's a rescue if the craft would reenter before the usual pair's second burn.
fn Forecast.larger_pair(
  self,
  mission: Mission,
  revolution: Revolution,
  flight: Flight,
  lack_km: F64,
  is_rescue: Bool = false,
) -> Pair? {
  claim if result is some(pair) {
    cost_kg(pair) <= spare_kg(departure_of(mission, @headroom_km, revolution, flight))
      and reaches_band(mission, @headroom_km, revolution, flight, pair)
  }

  departure = Departure(mission, @headroom_km, revolution, flight)
  band = departure.band
  var too_little_km = 0.0, too_much_km = 2.0 * lack_km
  for _ in 0..most_halvings {
    extra_km = (too_little_km + too_much_km) / 2.0
    pair = flyable_pair(mission, departure, departure.usual_radius_km() + extra_km) else {
      too_much_km = extra_km
      continue
    }

    match average_after(flight, pair) {
      some(km) if band.floor_km <= km <= band.ceiling_km => return pair
      some(km) if km < band.floor_km => too_little_km = extra_km
      // If the usual pair gets to its second burn, a larger one that doesn't has waited too long.
      none if is_rescue => too_little_km = extra_km
      else => too_much_km = extra_km
    }
  }

  none
}

// Returns the pair to a circle of this radius, if it has a start and can be paid for.
fn flyable_pair(mission: Mission, departure: Departure, radius_km: F64) -> Pair? {
  pair = try when_allowed(mission, departure.pair_to(radius_km))
  if departure.can_afford(pair) { pair } else { none }
}

// Puts a lift off until neither burn is forbidden. Returns none if that's too long a wait.
fn when_allowed(mission: Mission, lift: Pair) -> Pair? {
  (soonest, latest) = (lift.first.at, lift.first.at + longest_wait_seconds)
  lift.moved_to(try earliest_start(mission.forbidden, soonest, latest, lift.coast_seconds()))
}

// Returns the average of the revolution after the pair, or none if the pair can't be flown. A craft
// that comes down in that revolution counts as being at the reentry altitude.
fn average_after(flight: Flight, pair: Pair) -> F64? {
  proved require flight.now <= pair.first.at

  var trial = try after_pair(flight, pair)
  revolution = trial.fly_revolution() catch _ { return flight.conditions.reentry_km }
  revolution.average_km
}

// Tries the pair on a copy of the flight. Returns none if the craft would reenter before the second
// burn, since it's then no use starting.
fn after_pair(flight: Flight, pair: Pair) -> Flight? {
  proved require flight.now <= pair.first.at
  claim if result is some(later) { later.now == pair.second.at }

  var trial = flight
  trial.fly_pair(pair) catch _ { return none }
  trial
}

fn widened(extremes: Extremes?, km: F64) -> Extremes {
  so_far = extremes else return Extremes { lowest_km: km, highest_km: km }
  Extremes { lowest_km: min(so_far.lowest_km, km), highest_km: max(so_far.highest_km, km) }
}

fn launch(mission: Mission, case: Case) -> Flight {
  craft = mission.craft
  Flight {
    conditions: Conditions {
      air: mission.air,
      density_factor: mission.density_factors.of_case(case),
      drag_area_m2: craft.area_m2 * craft.drag_coefficient,
      reentry_km: mission.reentry_km,
    },
    state: mission.orbit.state(),
    mass_kg: craft.dry_mass_kg + craft.fuel_kg,
    now: mission.start,
  }
}
