// The proof that, with --lift-ahead, no lift has to wait for want of an early pair.
part of forecast

// Until the fuel runs out, a lift that's due and doesn't have to wait is flown, and so is the pair
// of a chance from which the look ahead finds a wait.
spec fn starts_if_clear(mission: Mission, forecast: Forecast) -> Bool {
  every lap in forecast.laps {
    if has_fuel(forecast, lap) { starts_if_it_should(mission, forecast.headroom_km, lap) }
  }
}

spec fn starts_if_it_should(mission: Mission, headroom_km: F64, lap: Lap) -> Bool {
  not should_start(mission, headroom_km, lap)
    or lap.pair is not none
    or is_doomed(mission, headroom_km, lap)
}

spec fn should_start(mission: Mission, headroom_km: F64, lap: Lap) -> Bool {
  if is_due(mission, headroom_km, lap) {
    not is_blocked(mission, headroom_km, lap.revolution, lap.ended)
  } else {
    mission.lifts_ahead
      and pair_to_fly_early(mission, headroom_km, lap.revolution, lap.ended) is not none
  }
}

proof fn no_chance_is_missed(mission: Mission, case: Case, end: Int, forecast: Forecast) {
  require is_unbroken(mission, case, end, forecast.laps) and starts_if_clear(mission, forecast)
  claim if mission.lifts_ahead { only_waits_if_it_must(mission, forecast) }

  if not mission.lifts_ahead { return }
  prove every wait in 0..forecast.laps.size {
    every chance in 0..wait { not is_missed(mission, forecast, chance, wait) }
  } by {
    if is_missed(mission, forecast, chance, wait) {
      latest = forecast.laps[chance].ended.now + 365 * 24 * 3600
      sees_the_wait(mission, case, end, forecast, chance, wait, latest)
    }
  }
}

// With no pair between two laps, the look ahead from the first flies just what the craft does.
proof fn sees_the_wait(
  mission: Mission,
  case: Case,
  end: Int,
  forecast: Forecast,
  from: Int,
  wait: Int,
  latest: Int,
) {
  require is_unbroken(mission, case, end, forecast.laps) and starts_if_clear(mission, forecast)
  require coasts_into_wait(mission, forecast, from, wait)
    and forecast.laps[wait].ended.now <= latest
  decreases wait - from
  claim forecast.laps[from].ended.now < forecast.laps[wait].ended.now
  claim next_wait(mission, forecast.headroom_km, forecast.laps[from].ended, latest) is not none

  if from + 1 < wait {
    sees_the_wait(mission, case, end, forecast, from + 1, wait, latest)
  }
}
