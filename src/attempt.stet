// Flies a mission with one amount of headroom, and does what each revolution calls for.
part of forecast

// An attempt stops as soon as an average goes over the ceiling after a lift.
data Attempt { forecast: Forecast, went_over: Bool }

fn attempt(mission: Mission, case: Case, end: Int, headroom_km: F64) -> Attempt {
  claim is_safe(mission, end, result.forecast)
  claim is_unbroken(mission, case, end, result.forecast.laps)
  claim lists_what_was_flown(end, result.forecast)
  claim lifts_when_due(mission, result.forecast)
  claim starts_if_clear(mission, result.forecast)
  claim runs_out_when_due(mission, result.forecast)
  claim hides_no_lift(mission, result.forecast)
  claim gets_lighter(mission, result.forecast.laps)
  claim stays_under_ceiling(mission, result.forecast.laps)
  claim result.forecast.case == case and identical(result.forecast.headroom_km, headroom_km)
  claim if result.went_over { goes_over_next(mission, case, result.forecast) }
  claim if not result.went_over { is_finished(mission, case, end, result.forecast) }
  claim if not result.went_over and mission.band.aim_km is not none {
    ends_under_ceiling(mission, case, end, result.forecast)
  }

  var flight = launch(mission, case)
  var forecast = Forecast { case, headroom_km, schedule: Schedule(mission.craft) }
  while flight.now < end {
    invariant forecast.reentry is none and mission.start <= flight.now
    invariant every booked in forecast.schedule.pairs { booked.second.at <= flight.now }
    invariant flight.now >= end
      or flight.mass_kg == mission.craft.dry_mass_kg + forecast.schedule.left_kg
    invariant every lap in forecast.laps { lap.ended.now <= flight.now }
    invariant if forecast.shortage is some(shortage) { shortage.at <= flight.now }
    invariant identical(flight, left_off(mission, case, forecast.laps, forecast.laps.size))

    invariant identical(forecast.headroom_km, headroom_km)
    invariant if forecast.unmet_from is some(from) { from <= flight.now }
    invariant lifts_when_due(mission, forecast)
    invariant starts_if_clear(mission, forecast)
    invariant runs_out_when_due(mission, forecast)
    invariant hides_no_lift(mission, forecast)
    invariant flight.mass_kg
      == mission.craft.dry_mass_kg
        + mission.craft.fuel_kg
        - forecast.laps.sum(done => used_kg(done))
    invariant if flight.now < end and forecast.schedule.pairs.is_empty() {
      every lap in forecast.laps { lap.pair is none }
    }

    revolution = flight.fly_revolution() catch reentered {
      if reentered.at < end { forecast.reentry = reentered.at }
      break
    }

    // An aim may leave no room for a transfer's error, so the latest pair is checked even if its
    // next average is past the end.
    if (flight.now < end or mission.band.aim_km is not none)
        and not forecast.schedule.pairs.is_empty()
        and revolution.average_km > mission.band.ceiling_km {
      return Attempt { forecast, went_over: true }
    }

    if flight.now >= end { break }

    spec ended = flight
    departure = Departure(mission, headroom_km, revolution, flight)
    pair = forecast.tend(mission, revolution, edit flight)
    spec latest = Lap { revolution, ended, pair, resumed: flight }
    proof one_more_is_tended(mission, forecast, latest)
    forecast.laps = proof_only(forecast.laps + [latest])
    if pair is some(flown) and flight.now < end { forecast.schedule.book(flown) }
    forecast.track_unmet(departure)
  }

  Attempt { forecast, went_over: false }
}

// Does what a revolution calls for. Returns the pair, if one was flown.
fn Forecast.tend(
  edit self,
  mission: Mission,
  revolution: Revolution,
  edit flight: Flight,
) -> Pair? {
  claim flight.mass_kg == old flight.mass_kg - if result is some(pair) { cost_kg(pair) } else { 0 }
  claim if result is some(pair) { is_called_for(mission, pair) and is_clear(mission, pair) }
  claim if result is some(pair) {
    cost_kg(pair) <= spare_kg(Departure(mission, @headroom_km, revolution, old flight))
  }

  claim if (old @shortage) is not none { @shortage == old @shortage and result is none }
  claim if (old @shortage) is none {
    lap = Lap { revolution, ended: old flight, pair: result, resumed: flight }
    match @shortage {
      none =>
        is_tended(mission, @headroom_km, lap) and starts_if_it_should(mission, @headroom_km, lap)
      some(shortage) => result is none and runs_out(mission, @headroom_km, lap, shortage)
    }
  }

  claim flies_its_pair(Lap { revolution, ended: old flight, pair: result, resumed: flight })

  // A shortage ends the upkeep for good.
  if @shortage is not none { return none }

  @averages = widened(@averages, revolution.average_km)
  if mission.lifts_ahead { @track_waits(mission, revolution, flight) }

  pair = try @pair_to_fly(mission, revolution, flight)

  // A pair isn't started if the craft would reenter before its second burn.
  flight = try after_pair(flight, pair)
  pair
}

// Returns a due lift's pair or an early one, if there is one. Notes it if the fuel has run out.
fn Forecast.pair_to_fly(
  edit self,
  mission: Mission,
  revolution: Revolution,
  flight: Flight,
) -> Pair? {
  if not Departure(mission, @headroom_km, revolution, flight).is_due() {
    if not mission.lifts_ahead { return none }
    return early_pair(mission, @headroom_km, revolution, flight)
  }

  lift = DueLift { mission, headroom_km: @headroom_km, revolution, flight }
  match lift.choice() {
    :fly(pair) => pair
    :no_start => none
    :out_of_fuel(needed_kg) => {
      @shortage = Shortage { at: flight.now, needed_kg }
      none
    }
  }
}

fn widened(extremes: Extremes?, km: F64) -> Extremes {
  so_far = extremes else return Extremes { lowest_km: km, highest_km: km }
  Extremes { lowest_km: min(so_far.lowest_km, km), highest_km: max(so_far.highest_km, km) }
}

fn launch(mission: Mission, case: Case) -> Flight {
  craft = mission.craft
  Flight {
    conditions: Conditions {
      air: mission.air,
      density_factor: mission.density_factors.of_case(case),
      drag_area_m2: craft.area_m2 * craft.drag_coefficient,
      reentry_km: mission.reentry_km,
    },
    state: mission.orbit.state(),
    mass_kg: craft.dry_mass_kg + craft.fuel_kg,
    now: mission.start,
  }
}

// This step is too slow to find among all that's known in the flight loop.
proof fn one_more_is_tended(mission: Mission, forecast: Forecast, latest: Lap) {
  require lifts_when_due(mission, forecast) and is_tended_while_fueled(mission, forecast, latest)
  claim every lap in forecast.laps + [latest] { is_tended_while_fueled(mission, forecast, lap) }
}
