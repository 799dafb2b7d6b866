// Lifts to an aim that they could overshoot, and the shrunken pairs that take their place.
import ./band { Band }
import ./craft { Craft }
import ./forbidden { Period, Periods }
import ./forecast { make_forecast }
import ./lift { Departure }
import ./mission { Case, Mission, parse }
import ./orbit { Elements }
import ./ranges { AimPercent, Degrees, HighPerigee, Minutes, band_of }
import ./replays { average_after, first_revolution }
import ./samples { changed, day, oval_mission }

type Climb = Int where 1 <= it <= 200
type HundredsOfMeters = Int where 1 <= it <= 50
type HighAimPercent = AimPercent where it >= 26

// Over the equator, a transfer goes a little higher than it's worked out to.
fn aiming_at_ceiling() -> Mission {
  source = changed(`295, "apogee_km": 305`, `400, "apogee_km": 400`)
    .replace("51.6", "0")
    .replace(`290, "ceiling_km": 310`, `391, "ceiling_km": 411, "aim_km": 411`)
    .replace(`"height_km": 400`, `"height_km": 411`)
    .replace(`"area_m2": 2`, `"area_m2": 0.2`)
  parse(source)
}

// Leaves a milligram too little for the usual pair, so that a last pair overshoots in its place.
fn with_last_pair(take plan: Mission) -> Mission {
  (revolution, flight) = first_revolution(plan, :thin)
  usual = Departure(plan, 0.0, revolution, flight).usual_pair()
  craft = Craft { ..plan.craft, reserve_kg: plan.craft.fuel_kg - usual.fuel_kg() + 0.000001 }
  Mission { ..plan, craft }
}

test "a usual pair that would overshoot is shrunk, and needs no headroom" {
  plan = aiming_at_ceiling()
  forecast = make_forecast(plan, :thin, plan.start + day)
  expect forecast.headroom_km == 0.0 and forecast.schedule.pairs.size == 1
  expect forecast.averages is some(averages) and averages.highest_km.is_near(410.99, 0.001)
}

// Flown again with headroom, the usual pair is paid for, and is shrunk under the lowered ceiling.
test "an aim that a last pair would overshoot gives way to the ceiling" {
  plan = with_last_pair(aiming_at_ceiling())
  forecast = make_forecast(plan, :thin, plan.start + day)
  expect forecast.headroom_km == 2.0 and forecast.schedule.pairs.size == 1
  expect forecast.averages is some(averages) and averages.highest_km.is_near(408.99, 0.001)
}

// The climb is so long that the shrunken pair's second burn comes a second before the usual one's.
test "a shrunken pair waits until its own burns are allowed" {
  var plan = aiming_at_ceiling()
  plan.craft = Craft { ..plan.craft, fuel_kg: 20 }
  plan.band = Band { floor_km: 400.0, ceiling_km: 800.0, aim_km: 800.0 }
  pair = make_forecast(plan, :thin, plan.start + day).schedule.pairs[0]
  (revolution, flight) = first_revolution(plan, :thin)
  usual = Departure(plan, 0.0, revolution, flight).usual_pair()
  expect usual.second.at == pair.second.at + 1

  at = each(pair.first.at, pair.second.at)
  plan.forbidden = Periods([Period { from: at, to: at }])
  forecast = make_forecast(plan, :thin, plan.start + day)
  expect forecast.headroom_km == 0.0 and forecast.schedule.pairs[0].first.at == pair.first.at + 1
}

test "a pair that's listed just before the end doesn't overshoot unseen" {
  plan = if each(false, true) { with_last_pair(aiming_at_ceiling()) } else { aiming_at_ceiling() }
  pair = make_forecast(plan, :thin, plan.start + day).schedule.pairs[0]
  expect make_forecast(plan, :thin, pair.second.at + each(1, 3600)).schedule.pairs == [pair]
}

// The forecast ends in the revolution after the first pair, so there's no time for drift. The aim
// is at least 25 m over the floor, which leaves room for a pair that's sent 10 m under it.
test "a lift to an aim reaches the band without headroom, however its transfer errs" (
  perigee: HighPerigee,
  inclination: Degrees,
  climb: Climb,
  width: HundredsOfMeters,
  aim: HighAimPercent,
  closed: Minutes,
  case: Case,
) {
  var plan = parse(oval_mission(0.0, 1000.0, 1001.0))
  plan.craft = Craft { ..plan.craft, fuel_kg: 50 }
  plan.forbidden = Periods([Period { from: plan.start, to: plan.start + 60 * closed }])
  plan.orbit = Elements {
    perigee_km: F64(perigee),
    apogee_km: F64(perigee),
    inclination_deg: F64(inclination),
  }

  (first, flight) = first_revolution(plan, case)
  floor_km = first.average_km + F64(climb)
  ceiling_km = floor_km + F64(width) / 10.0
  band = band_of(floor_km, ceiling_km, aim)
  end = max(flight.now, plan.start + 60 * closed) + 90 * 60
  forecast = make_forecast(Mission { ..plan, band }, case, end)

  [pair] = forecast.schedule.pairs else panic("there should be one pair")
  expect forecast.headroom_km == 0.0
  expect pair.first.at == max(flight.now, plan.start + 60 * closed + 1)
  expect average_after(flight, pair) is some(km) and floor_km <= km <= ceiling_km
}
