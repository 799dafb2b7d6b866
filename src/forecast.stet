// Forecasts a mission under one case of the atmosphere, with as much headroom as it needs.
//
// attempt.stet has the flight loop. It asks choice.stet which pair a due lift gets, and ahead.stet
// whether to fly an early one. promises.stet says what the claims mean.
import ./ahead {
  early_pair, has_to_wait, is_blocked, is_chance, is_clear, next_wait, pair_for, pair_to_fly_early,
}
import ./choice { DueLift, at_first_allowed_second, may_replace }
import ./craft { Kg }
import ./flight { Conditions, Flight, Revolution, after_pair, after_revolution }
import ./forbidden { any_ends_at_or_after, is_allowed }
import ./lift { Departure, cost_kg, is_highest, pays_for_10_m, spare_kg }
import ./mission { Case, Mission }
import ./schedule { Pair, Schedule }

part attempt, waits, promises, early_pair_proof

// The first lift for which there's too little fuel even for a last pair.
pub data Shortage { at: Int, needed_kg: Kg }  // The usual pair needs this much.

pub data Extremes { lowest_km: F64, highest_km: F64 }

pub data Forecast {
  case: Case,
  headroom_km: F64,  // how far under the ceiling the lifts take the band to end
  schedule: Schedule,
  averages: Extremes? = none,  // of the revolutions up to the shortage
  waits: List<Wait> = [],      // only kept if the mission lifts ahead
  unmet_from: Int? = none,     // when a lift first fell due that no pair or shortage has followed
  shortage: Shortage? = none,
  reentry: Int? = none,
  laps: ProofOnly<List<Lap>> = proof_only([]),
}

// Forecasts what happens before `end`.
//
// Even with no burn, an average drifts up and down as the bulge turns the perigee: by meters on a
// round orbit, and by kilometers on an oval one near an inclination of 63.4°. Whether that outruns
// the drag is only known by flying, so if it takes a lifted orbit over the ceiling, the mission is
// flown again with more headroom. That ends, since with enough headroom nothing is lifted.
pub fn make_forecast(mission: Mission, case: Case, end: Int) -> Forecast {
  claim is_safe(mission, end, result)
  claim is_unbroken(mission, case, end, result.laps) and is_finished(mission, case, end, result)
  claim lists_what_was_flown(end, result)
  claim lifts_when_due(mission, result)
  claim runs_out_when_due(mission, result)
  claim hides_no_lift(mission, result)
  claim gets_lighter(mission, result.laps)
  claim stays_under_ceiling(mission, result.laps)
  claim if mission.band.aim_km is not none { ends_under_ceiling(mission, case, end, result) }
  claim if mission.lifts_ahead { only_waits_if_it_must(mission, result) }

  // There's only headroom if the average goes over the ceiling with none, and with one step less.
  claim result.headroom_km == 0.0 or attempt(mission, case, end, 0.0).went_over
  claim result.headroom_km == 0.0 or any less_km: F64 {
    identical(result.headroom_km, mission.band.more_headroom(less_km))
      and attempt(mission, case, end, less_km).went_over
  }

  var headroom_km = 0.0
  loop {
    tried = attempt(mission, case, end, headroom_km)
    if not tried.went_over {
      proof no_chance_is_missed(mission, case, end, tried.forecast)
      return tried.forecast
    }

    headroom_km = mission.band.more_headroom(headroom_km)
  }
}
