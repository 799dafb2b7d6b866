// Headroom, which keeps a lifted orbit's average under the ceiling.
import ./band { Band }
import ./mission { parse }
import ./orbit { Elements }
import ./ranges { AimPercent, Degrees, HighPerigee, OvalityKm, band_of }
import ./replays { first_revolution, replay }
import ./samples { changed, day, oval_mission }

type Millimeters = Int where 1 <= it <= 1000
type Scale = Int where 0 <= it <= 3

// At this inclination the perigee stands still, so the drift goes one way for decades.
fn drifting_mission() -> Mission {
  var plan = parse(oval_mission(63.43, 1243.5, 1244.2))
  plan.orbit.argument_of_perigee_deg = 135.0
  plan.craft.area_m2 = 0.001
  plan
}

test "an oval orbit's drift doesn't take it over a band that's 20 m wide" {
  plan = parse(oval_mission(90.0, 1240.0, 1240.02))
  end = plan.start + 550 * day
  expect attempt(plan, :thin, end, 0.0).went_over

  forecast = make_forecast(plan, :thin, end)
  expect forecast.averages is some(averages) and 1240.0 < averages.highest_km <= 1240.02
  expect forecast.schedule.pairs.size > 50
  expect forecast.schedule.pairs[3..].all(pair => 1239.95 < pair.average_km < 1240.0)
}

test "a drift that takes months to reach the ceiling makes the lift smaller, and no later" {
  plan = drifting_mission()
  brief = make_forecast(plan, :thin, plan.start + 30 * day)
  expect brief.headroom_km == 0.0

  long = make_forecast(plan, :thin, plan.start + 500 * day)
  expect long.headroom_km > 0.0
  expect long.averages is some(averages) and 1244.0 < averages.highest_km <= 1244.2
  expect long.schedule.pairs.size == 1
  expect long.schedule.pairs[0].first.at == brief.schedule.pairs[0].first.at
}

test "a last pair that would drift over the ceiling gives way to headroom, as any pair does" {
  var plan = drifting_mission()
  usual = make_forecast(plan, :thin, plan.start + day).schedule.pairs[0]
  plan.craft.reserve_kg = plan.craft.fuel_kg - usual.fuel_kg() + 0.0001
  expect make_forecast(plan, :thin, plan.start + day).schedule.usable_kg() == 0

  long = make_forecast(plan, :thin, plan.start + 500 * day)
  expect long.headroom_km > 0.0 and long.schedule.pairs.size == 1 and long.shortage is none
  expect long.averages is some(averages) and averages.highest_km <= 1244.2
}

test "an aim that the average would drift up from gives way to the ceiling, and no further" {
  var plan = drifting_mission()
  plan.band = Band { ..plan.band, aim_km: 1244.1 }
  expect make_forecast(plan, :thin, plan.start + 30 * day).headroom_km == 0.0

  long = make_forecast(plan, :thin, plan.start + 500 * day)
  expect long.headroom_km > 0.1 and long.schedule.pairs.size == 1
  expect long.averages is some(averages) and 1244.0 < averages.highest_km <= 1244.2
}

test "a band from 1 mm to 1 km wide is held from below, and never overshot" (
  perigee: HighPerigee,
  ovality: OvalityKm,
  inclination: Degrees,
  half_argument: Degrees,
  width: Millimeters,
  scale: Scale,
  aim: AimPercent?,
  case: Case,
) {
  var plan = parse(oval_mission(0.0, 1000.0, 1001.0))
  plan.orbit = Elements {
    perigee_km: F64(perigee),
    apogee_km: F64(perigee + ovality),
    inclination_deg: F64(inclination),
    argument_of_perigee_deg: F64(2 * half_argument),
  }

  (first, _) = first_revolution(plan, case)
  floor_km = first.average_km + 0.005
  ceiling_km = floor_km + F64(width * Int(10).pow(scale)) / 1e6
  plan.band = band_of(floor_km, ceiling_km, aim)
  end = plan.start + 20 * day
  forecast = make_forecast(plan, case, end + day)
  for lap in replay(plan, case, forecast.schedule.pairs, end) {
    average_km = lap.revolution.average_km
    expect lap.pairs_before == 0 or average_km <= ceiling_km
    if lap.pair is some(pair) {
      expect average_km < floor_km and pair.first.at == lap.ended.now
    } else if average_km < floor_km - 0.1 {
      // Three weeks of drift never call for so much headroom, so only a shortage excuses this.
      expect forecast.shortage is some(shortage) and shortage.at <= lap.ended.now
    }
  }
}

test "the floor of a 10 m band gives way if a lift to the aim would overshoot its ceiling" {
  var plan = parse(changed(`"fuel_kg": 2`, `"fuel_kg": 50`))
  plan.orbit = Elements { perigee_km: 396.0, apogee_km: 1393.0, inclination_deg: 9.0 }
  (first, _) = first_revolution(plan, :thin)
  floor_km = first.average_km + 0.1
  plan.band = band_of(floor_km, floor_km + 0.01, 100)
  forecast = make_forecast(plan, :thin, plan.start + 2 * day)
  expect forecast.headroom_km == 0.01
  expect forecast.averages is some(averages) and averages.highest_km.is_near(floor_km, 0.005)
}
