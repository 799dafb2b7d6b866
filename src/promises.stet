// What the claims on a forecast mean.
part of forecast

// What the listed pairs and the shortage may never do.
pub spec fn is_safe(mission: Mission, end: Int, forecast: Forecast) -> Bool {
  schedule = forecast.schedule

  // The schedule's own claims are about this craft's fuel and reserve.
  is_own =
    schedule.loaded_kg == mission.craft.fuel_kg and schedule.reserve_kg == mission.craft.reserve_kg

  are_called_for = every pair in schedule.pairs { is_called_for(mission, pair) }

  // No burn falls in a forbidden period.
  are_allowed = every pair in schedule.pairs {
    is_allowed(mission.forbidden, pair.first.at) and is_allowed(mission.forbidden, pair.second.at)
  }

  // Every burn is after the start, and before the end and any reentry.
  are_in_flight = every pair in schedule.pairs {
    mission.start < pair.first.at and pair.second.at < (forecast.reentry else end)
  }

  // The fuel is only said to run out when a pair would touch the reserve.
  is_short = if forecast.shortage is some(shortage) {
    schedule.left_kg - shortage.needed_kg < mission.craft.reserve_kg
  } else {
    true
  }

  is_own and are_called_for and are_allowed and are_in_flight and is_short
}

// Only a whole revolution's average below the floor leads to a pair, unless the pair is early. That
// takes the option, and a period that's still to end. lifts_when_due says what else it takes.
spec fn is_called_for(mission: Mission, pair: Pair) -> Bool {
  at = pair.averts_wait_at else return pair.average_km < mission.band.floor_km
  mission.lifts_ahead and pair.first.at < at and any_ends_at_or_after(mission.forbidden, at)
}

// One revolution, and what was done about it. Only proofs keep these.
pub spec data Lap {
  revolution: Revolution,
  ended: Flight,  // as the revolution ended
  pair: Pair?,
  resumed: Flight,  // as the next one began
}

// The flight after the first `count` laps.
pub spec fn left_off(mission: Mission, case: Case, laps: [Lap], count: Int) -> Flight {
  if 0 < count <= laps.size { laps[count - 1].resumed } else { launch(mission, case) }
}

// The laps are this mission's flight from its start, with nothing left out and no other burns.
pub spec fn is_unbroken(mission: Mission, case: Case, end: Int, laps: [Lap]) -> Bool {
  every at, lap in laps {
    goes_on_from(left_off(mission, case, laps, at), lap) and lap.ended.now < end
  }
}

spec fn goes_on_from(flight: Flight, lap: Lap) -> Bool {
  after_revolution(flight) is some((revolution, ended))
    and identical(revolution, lap.revolution)
    and identical(ended, lap.ended)
    and flies_its_pair(lap)
}

spec fn flies_its_pair(lap: Lap) -> Bool {
  pair = lap.pair else return identical(lap.ended, lap.resumed)
  lap.ended.now <= pair.first.at and identical(after_pair(lap.ended, pair), some(lap.resumed))
}

// The laps go on until the end, or until the craft comes down, which is then the reentry.
pub spec fn is_finished(mission: Mission, case: Case, end: Int, forecast: Forecast) -> Bool {
  flight = left_off(mission, case, forecast.laps, forecast.laps.size)
  if forecast.reentry is some(at) { return reentry_in_revolution(flight) == at and at < end }

  flight.now >= end
    or (after_revolution(flight) is some((_, later)) and later.now >= end)
    or (reentry_in_revolution(flight) is some(at) and at >= end)
}

// The schedule has the laps' pairs and no others, less one that the end cuts off.
pub spec fn lists_what_was_flown(end: Int, forecast: Forecast) -> Bool {
  identical(forecast.schedule.pairs, forecast.laps.filter_map(lap => listed_pair(lap, end)))
}

spec fn listed_pair(lap: Lap, end: Int) -> Pair? {
  if lap.pair is some(pair) and pair.second.at < end { pair } else { none }
}

// Until the fuel runs out, every lap that's too low can pay for its usual pair or a last pair, and
// gets it if it can. No other lap gets a pair, unless it's an early one.
pub spec fn lifts_when_due(mission: Mission, forecast: Forecast) -> Bool {
  every lap in forecast.laps { is_tended_while_fueled(mission, forecast, lap) }
}

spec fn is_tended_while_fueled(mission: Mission, forecast: Forecast, lap: Lap) -> Bool {
  if has_fuel(forecast, lap) {
    is_tended(mission, forecast.headroom_km, lap)
  } else {
    lap.pair is none
  }
}

spec fn is_tended(mission: Mission, headroom_km: F64, lap: Lap) -> Bool {
  if is_due(mission, headroom_km, lap) {
    gets_its_pair(mission, headroom_km, lap)
  } else if mission.lifts_ahead {
    lifts_early(mission, headroom_km, lap)
  } else {
    lap.pair is none
  }
}

// The fuel runs out as a lap ends whose lift is due, and that can pay neither for its usual pair
// nor for 10 m. By lifts_when_due, that's the first such lap, and no pair comes after it.
pub spec fn runs_out_when_due(mission: Mission, forecast: Forecast) -> Bool {
  shortage = forecast.shortage else return true
  is_last = every pair in forecast.schedule.pairs { pair.second.at < shortage.at }
  is_aloft = not (forecast.reentry is some(reentry) and reentry <= shortage.at)
  is_last
    and is_aloft
    and any lap in forecast.laps { runs_out(mission, forecast.headroom_km, lap, shortage) }
}

spec fn runs_out(mission: Mission, headroom_km: F64, lap: Lap, shortage: Shortage) -> Bool {
  departure = departure_after(mission, headroom_km, lap)
  lap.ended.now == shortage.at
    and lap.revolution.average_km < mission.band.floor_km
    and is_due(mission, headroom_km, lap)
    and shortage.needed_kg == cost_kg(departure.usual_pair())
    and shortage.needed_kg > spare_kg(departure)
    and not pays_for_10_m(departure)
}

// Unless the fuel runs out, every lift that falls due is followed by a listed pair, or the forecast
// names the first one that isn't. It names no other.
pub spec fn hides_no_lift(mission: Mission, forecast: Forecast) -> Bool {
  from = forecast.unmet_from
    else return every lap in forecast.laps { not is_unmet(mission, forecast, lap) }

  is_real = any lap in forecast.laps { lap.ended.now == from and is_unmet(mission, forecast, lap) }
  is_real and every lap in forecast.laps {
    if is_unmet(mission, forecast, lap) { from <= lap.ended.now }
  }
}

spec fn is_unmet(mission: Mission, forecast: Forecast, lap: Lap) -> Bool {
  forecast.shortage is none
    and is_due(mission, forecast.headroom_km, lap)
    and not (forecast.schedule.pairs.last() is some(pair) and lap.ended.now <= pair.first.at)
}

spec fn has_fuel(forecast: Forecast, lap: Lap) -> Bool {
  not (forecast.shortage is some(shortage) and shortage.at <= lap.ended.now)
}

spec fn is_due(mission: Mission, headroom_km: F64, lap: Lap) -> Bool {
  lap.revolution.average_km < mission.band.lowered(headroom_km).floor_km
}

spec fn departure_after(mission: Mission, headroom_km: F64, lap: Lap) -> Departure {
  Departure(mission, headroom_km, lap.revolution, lap.ended)
}

spec fn gets_its_pair(mission: Mission, headroom_km: F64, lap: Lap) -> Bool {
  departure = departure_after(mission, headroom_km, lap)
  if cost_kg(departure.usual_pair()) <= spare_kg(departure) {
    starts_when_allowed(mission, headroom_km, lap, departure.usual_pair())
  } else {
    spends_the_rest(mission, headroom_km, lap)
  }
}

// There are two excuses for no pair: every start in the next three hours is forbidden, or the craft
// would reenter before the second burn and no other pair takes its place.
spec fn starts_when_allowed(mission: Mission, headroom_km: F64, lap: Lap, lift: Pair) -> Bool {
  pair = at_first_allowed_second(mission, lap.ended.now, lift) else return lap.pair is none
  flown = lap.pair else return after_pair(lap.ended, pair) is none
  due = DueLift { mission, headroom_km, revolution: lap.revolution, flight: lap.ended }
  identical(flown, pair) or may_replace(due, pair, flown)
}

// A last pair climbs as high as the spare fuel allows. It has the same two excuses, and is never
// swapped for another.
spec fn spends_the_rest(mission: Mission, headroom_km: F64, lap: Lap) -> Bool {
  (flight, departure) = (lap.ended, departure_after(mission, headroom_km, lap))
  last = departure.affordable().pair() else return false
  cost_kg(last) <= spare_kg(departure)
    and is_highest(departure, last)
    and if at_first_allowed_second(mission, flight.now, last) is some(pair)
        and after_pair(flight, pair) is not none {
          identical(lap.pair, some(pair))
        } else {
          lap.pair is none
        }
}

// An early pair is flown at once and as it is, unless the craft would reenter before its second
// burn.
spec fn lifts_early(mission: Mission, headroom_km: F64, lap: Lap) -> Bool {
  if pair_to_fly_early(mission, headroom_km, lap.revolution, lap.ended) is some(pair)
      and after_pair(lap.ended, pair) is not none {
    identical(lap.pair, some(pair))
  } else {
    lap.pair is none
  }
}

// If a lift has to wait within 365 days of a chance, then a pair was flown at or since that chance,
// or it wasn't the last one. The one excuse is a pair that the craft wouldn't have lived to finish.
pub spec fn only_waits_if_it_must(mission: Mission, forecast: Forecast) -> Bool {
  every wait in 0..forecast.laps.size {
    every chance in 0..wait { not is_missed(mission, forecast, chance, wait) }
  }
}

spec fn is_missed(mission: Mission, forecast: Forecast, chance: Int, wait: Int) -> Bool {
  laps = forecast.laps
  coasts_into_wait(mission, forecast, chance, wait)
    and is_chance(mission, forecast.headroom_km, laps[chance].revolution, laps[chance].ended)
    and laps[wait].ended.now - laps[chance].ended.now <= 365 * 24 * 3600
}

// From one lap to a later one whose lift has to wait, there's no pair and no further chance.
spec fn coasts_into_wait(mission: Mission, forecast: Forecast, from: Int, wait: Int) -> Bool {
  (laps, headroom_km) = (forecast.laps, forecast.headroom_km)
  if not (0 <= from < wait < laps.size) { return false }

  is_idle = every at in from..wait {
    laps[at].pair is none and not is_doomed(mission, headroom_km, laps[at])
  }

  is_closed = every at in from + 1..wait {
    not is_chance(mission, headroom_km, laps[at].revolution, laps[at].ended)
  }

  is_idle
    and is_closed
    and has_fuel(forecast, laps[wait])
    and is_blocked(mission, headroom_km, laps[wait].revolution, laps[wait].ended)
}

// The lap's pair could start at once, but the craft would reenter before its second burn.
spec fn is_doomed(mission: Mission, headroom_km: F64, lap: Lap) -> Bool {
  (is_due(mission, headroom_km, lap) or is_chance(mission, headroom_km, lap.revolution, lap.ended))
    and pair_for(mission, headroom_km, lap.revolution, lap.ended) is some(pair)
    and is_clear(mission, pair)
    and after_pair(lap.ended, pair) is none
}

// The mass that's flown, and that each lift is worked from, is what the earlier burns left.
pub spec fn gets_lighter(mission: Mission, laps: [Lap]) -> Bool {
  launched_kg = mission.craft.dry_mass_kg + mission.craft.fuel_kg
  every at, lap in laps {
    lap.ended.mass_kg == launched_kg - laps[..at].sum(done => used_kg(done))
  }
}

spec fn used_kg(lap: Lap) -> Kg {
  if lap.pair is some(pair) { cost_kg(pair) } else { 0 }
}

// Once the orbit has been lifted, no later average is over the ceiling, even after a shortage.
pub spec fn stays_under_ceiling(mission: Mission, laps: [Lap]) -> Bool {
  every at, lap in laps {
    if lap.revolution.average_km > mission.band.ceiling_km {
      every earlier in 0..at { laps[earlier].pair is none }
    } else {
      true
    }
  }
}

// Nor is the average of the revolution that the end cuts through.
pub spec fn ends_under_ceiling(mission: Mission, case: Case, end: Int, forecast: Forecast) -> Bool {
  left_off(mission, case, forecast.laps, forecast.laps.size).now >= end
    or not goes_over_next(mission, case, forecast)
}

// The orbit has been lifted, and the revolution after the last lap is over the ceiling.
spec fn goes_over_next(mission: Mission, case: Case, forecast: Forecast) -> Bool {
  flight = left_off(mission, case, forecast.laps, forecast.laps.size)
  forecast.schedule.pairs.size > 0
    and after_revolution(flight) is some((revolution, _))
    and revolution.average_km > mission.band.ceiling_km
}

fn reentry_in_revolution(flight: Flight) -> Int? {
  var later = copy flight
  _ = later.fly_revolution() catch reentered { return reentered.at }
  none
}
