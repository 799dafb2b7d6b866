// Flies a mission under one case of the atmosphere, lifting the orbit whenever it sinks.
import ./ahead {
  early_pair, has_to_wait, is_blocked, is_chance, is_clear, next_wait, pair_for, pair_to_fly_early,
}
import ./choice { DueLift, at_first_chance, may_replace }
import ./craft { Kg }
import ./flight { Conditions, Flight, Revolution, after_pair, after_revolution }
import ./forbidden { earliest_start, go_on_to, is_allowed }
import ./lift { Departure, cost_kg, departure_of, is_highest, pays_for_10_m, spare_kg }
import ./mission { Case, Mission }
import ./schedule { Pair, Schedule }

part promises, waiting

// The first lift for which there's too little fuel even for a last pair.
pub data Shortage { at: Int, needed_kg: Kg }  // The usual pair needs this much.

pub data Extremes { lowest_km: F64, highest_km: F64 }

// It starts as a revolution ends whose lift has to wait, and lasts until the next pair or the end
// of the upkeep.
pub data Wait { from: Int, lowest_km: F64 }

pub data Forecast {
  case: Case,
  headroom_km: F64,  // how far under the ceiling the lifts take the band to end
  schedule: Schedule,
  averages: Extremes? = none,  // of the revolutions up to the shortage
  waits: List<Wait> = [],      // only kept if the mission lifts ahead
  unmet_from: Int? = none,     // when a lift first fell due that no pair or shortage has followed
  shortage: Shortage? = none,
  reentry: Int? = none,
  laps: ProofOnly<List<Lap>> = proof_only([]),
}

// Forecasts what happens before `end`.
//
// Even with no burn, an average drifts up and down as the bulge turns the perigee: by meters on a
// round orbit, and by kilometers on an oval one near an inclination of 63.4°. Whether that outruns
// the drag is only known by flying, so if it takes a lifted orbit over the ceiling, the mission is
// flown again with more headroom. That ends, since with enough headroom nothing is lifted.
pub fn forecast(mission: Mission, case: Case, end: Int) -> Forecast {
  claim is_safe(mission, end, result)
  claim is_unbroken(mission, case, end, result.laps) and is_finished(mission, case, end, result)
  claim lists_what_was_flown(end, result)
  claim lifts_when_due(mission, result)
  claim runs_out_when_due(mission, result)
  claim hides_no_lift(mission, result)
  claim gets_lighter(mission, result.laps)
  claim stays_under_ceiling(mission, result.laps)
  claim if mission.band.aim_km is not none { ends_under_ceiling(mission, case, end, result) }
  claim if mission.lifts_ahead { only_waits_if_it_must(mission, result) }

  // There's only headroom if the average goes over the ceiling with none, and with one step less.
  claim result.headroom_km == 0.0 or attempt(mission, case, end, 0.0).went_over
  claim result.headroom_km == 0.0 or any less_km: F64 {
    identical(result.headroom_km, mission.band.more_headroom(less_km))
      and attempt(mission, case, end, less_km).went_over
  }

  var headroom_km = 0.0
  loop {
    tried = attempt(mission, case, end, headroom_km)
    if not tried.went_over {
      proof no_chance_is_missed(mission, case, end, tried.outlook)
      return tried.outlook
    }

    headroom_km = mission.band.more_headroom(headroom_km)
  }
}

// An attempt stops as soon as an average goes over the ceiling after a lift.
data Attempt { outlook: Forecast, went_over: Bool }

fn attempt(mission: Mission, case: Case, end: Int, headroom_km: F64) -> Attempt {
  claim is_safe(mission, end, result.outlook)
  claim is_unbroken(mission, case, end, result.outlook.laps)
  claim lists_what_was_flown(end, result.outlook)
  claim lifts_when_due(mission, result.outlook)
  claim starts_if_clear(mission, result.outlook)
  claim runs_out_when_due(mission, result.outlook)
  claim hides_no_lift(mission, result.outlook)
  claim gets_lighter(mission, result.outlook.laps)
  claim stays_under_ceiling(mission, result.outlook.laps)
  claim result.outlook.case == case and identical(result.outlook.headroom_km, headroom_km)
  claim if result.went_over { goes_over_next(mission, case, result.outlook) }
  claim if not result.went_over { is_finished(mission, case, end, result.outlook) }
  claim if not result.went_over and mission.band.aim_km is not none {
    ends_under_ceiling(mission, case, end, result.outlook)
  }

  var flight = launch(mission, case)
  var outlook = Forecast { case, headroom_km, schedule: Schedule(mission.craft) }
  while flight.now < end {
    invariant outlook.reentry is none and mission.start <= flight.now
    invariant every booked in outlook.schedule.pairs { booked.second.at <= flight.now }
    invariant flight.now >= end
      or flight.mass_kg == mission.craft.dry_mass_kg + outlook.schedule.left_kg
    invariant every lap in outlook.laps { lap.ended.now <= flight.now }
    invariant if outlook.shortage is some(shortage) { shortage.at <= flight.now }
    invariant identical(flight, left_off(mission, case, outlook.laps, outlook.laps.size))

    invariant lifts_when_due(mission, outlook)
    invariant starts_if_clear(mission, outlook)
    invariant runs_out_when_due(mission, outlook)
    invariant hides_no_lift(mission, outlook)
    invariant flight.mass_kg
      == mission.craft.dry_mass_kg + mission.craft.fuel_kg - outlook.laps.sum(done => used_kg(done))
    invariant if flight.now < end and outlook.schedule.pairs.is_empty() {
      every lap in outlook.laps { lap.pair is none }
    }

    revolution = flight.fly_revolution() catch reentered {
      if reentered.at < end { outlook.reentry = reentered.at }
      break
    }

    // An aim may leave no room for a transfer's error, so the last pair is checked even if its next
    // average is past the end.
    if (flight.now < end or mission.band.aim_km is not none)
        and not outlook.schedule.pairs.is_empty()
        and revolution.average_km > mission.band.ceiling_km {
      return Attempt { outlook, went_over: true }
    }

    if flight.now >= end { break }

    spec ended = flight
    pair = outlook.tend(mission, revolution, edit flight)
    outlook.laps = proof_only(outlook.laps + [Lap { revolution, ended, pair, resumed: flight }])
    if pair is some(flown) and flight.now < end {
      outlook.schedule.book(flown)
      outlook.unmet_from = none
    }
  }

  Attempt { outlook, went_over: false }
}

// Does what a revolution calls for. Returns the pair, if one was flown.
fn Forecast.tend(
  edit self,
  mission: Mission,
  revolution: Revolution,
  edit flight: Flight,
) -> Pair? {
  claim flight.mass_kg == old flight.mass_kg - if result is some(pair) { cost_kg(pair) } else { 0 }
  claim if result is some(pair) { is_called_for(mission, pair) and is_clear(mission, pair) }

  // A shortage ends the upkeep for good.
  if @shortage is not none { return none }

  @averages = widened(@averages, revolution.average_km)
  if mission.lifts_ahead { @track_waits(mission, revolution, flight) }

  if not Departure(mission, @headroom_km, revolution, flight).is_due() {
    if not mission.lifts_ahead { return none }

    early = try early_pair(mission, @headroom_km, revolution, flight)
    flight = try after_pair(flight, early)
    return early
  }

  if @unmet_from is none { @unmet_from = flight.now }
  pair = match DueLift { mission, headroom_km: @headroom_km, revolution, flight }.choice() {
    :fly(chosen) => chosen
    :no_start => return none
    :out_of_fuel(needed_kg) => {
      @shortage = Shortage { at: flight.now, needed_kg }
      @unmet_from = none
      return none
    }
  }

  flight = try after_pair(flight, pair)
  pair
}

// Adds the revolution to the wait that's going on, or starts one if its lift has to wait.
fn Forecast.track_waits(edit self, mission: Mission, revolution: Revolution, flight: Flight) {
  if edit @waits.last() is some(wait)
      and not (@schedule.pairs.last() is some(pair) and pair.first.at >= wait.from) {
    wait.lowest_km = min(wait.lowest_km, revolution.average_km)
  } else if has_to_wait(mission, @headroom_km, revolution, flight) {
    @waits.push(Wait { from: flight.now, lowest_km: revolution.average_km })
  }
}

fn widened(extremes: Extremes?, km: F64) -> Extremes {
  so_far = extremes else return Extremes { lowest_km: km, highest_km: km }
  Extremes { lowest_km: min(so_far.lowest_km, km), highest_km: max(so_far.highest_km, km) }
}

fn launch(mission: Mission, case: Case) -> Flight {
  craft = mission.craft
  Flight {
    conditions: Conditions {
      air: mission.air,
      density_factor: mission.density_factors.of_case(case),
      drag_area_m2: craft.area_m2 * craft.drag_coefficient,
      reentry_km: mission.reentry_km,
    },
    state: mission.orbit.state(),
    mass_kg: craft.dry_mass_kg + craft.fuel_kg,
    now: mission.start,
  }
}
