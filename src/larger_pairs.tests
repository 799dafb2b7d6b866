// Larger pairs, which reach the band where the usual one would fall short or come down.
import ./band { Band }
import ./flight { Flight, Revolution }
import ./forbidden { Period, Periods }
import ./forecast { Forecast, make_forecast }
import ./lift { Departure }
import ./lives { whole_life }
import ./mission { Case, Mission, parse }
import ./orbit { Elements }
import ./ranges { AimPercent, Degrees, Minutes, OvalityKm, SlightOvalityKm, band_of }
import ./replays { average_after, first_revolution, replay }
import ./samples { changed, day }

type LowPerigee = Int where 230 <= it <= 400
type Meters = Int where 10 <= it <= 5000
type DeepFloor = Int where 135 <= it <= 185
type Breadth = Int where 10 <= it <= 200
type Lead = Int where 0 <= it <= 40
type ThickFloor = Int where 200 <= it <= 290

// Tries larger pairs 5 km apart, up to twice the height from reentry to the middle of the band.
fn could_be_saved(
  plan: Mission,
  forecast: Forecast,
  revolution: Revolution,
  flight: Flight,
) -> Bool {
  (band, headroom_km) = (plan.band, forecast.headroom_km)
  (low_km, high_km) = (band.lowered(headroom_km).floor_km, band.ceiling_km - headroom_km)
  if revolution.average_km >= low_km { return false }

  departure = Departure(plan, headroom_km, revolution, flight)
  var extra_km = 0.0
  while extra_km < low_km + high_km - 2.0 * plan.reentry_km {
    pair = departure.pair_to(departure.usual_radius_km() + extra_km)
    if forecast.schedule.can_afford(pair)
        and average_after(flight, pair) is some(km)
        and low_km <= km <= high_km {
      return true
    }

    extra_km += 5.0
  }

  false
}

// In this air, a revolution takes nearly the whole band's width off the orbit.
test "a low band that's a kilometer wide is held against the drag" {
  source = changed(`295, "apogee_km": 305`, `279, "apogee_km": 279`)
    .replace(`"floor_km": 290, "ceiling_km": 310`, `"floor_km": 280, "ceiling_km": 281`)
  forecast = whole_life(source, :dense)
  averages = forecast.averages else panic("it went round")
  expect forecast.schedule.pairs.size > 5
  expect 280.0 <= averages.highest_km <= 281.0
}

test "a craft that its engine could hold up doesn't come down with fuel to spare" {
  source = changed(`295, "apogee_km": 305`, `195, "apogee_km": 195`)
    .replace(`"floor_km": 290, "ceiling_km": 310`, `"floor_km": 190, "ceiling_km": 195`)
    .replace(`"fuel_kg": 2`, `"fuel_kg": 20`)
  expect whole_life(source, :dense).schedule.usable_kg() < 2
}

test "the usual lift is flown if the fuel won't pay for one that reaches the band" {
  source = changed(`295, "apogee_km": 305`, `260, "apogee_km": 260`)
    .replace(`"floor_km": 290`, `"floor_km": 309`)
    .replace(`"fuel_kg": 2`, `"fuel_kg": 3`)
  expect whole_life(source).schedule.pairs[0].fuel_kg() > 1.4

  short = whole_life(source.replace(`"reserve_kg": 0.5`, `"reserve_kg": 1.7`))
  [usual, last] = short.schedule.pairs else panic("there should be two pairs")
  expect usual.fuel_kg() > 1.2 and usual.fuel_kg() + last.fuel_kg() == 1.3
  expect short.averages is some(averages) and 300.0 < averages.highest_km < 309.0
}

test "while there's fuel, every pair puts the average back in the band" (
  perigee: LowPerigee,
  ovality: OvalityKm,
  inclination: Degrees,
  half_anomaly: Degrees,
  width: Meters,
  aim: AimPercent?,
  closed: Minutes,
  case: Case,
) {
  var plan = parse(changed(`"fuel_kg": 2`, `"fuel_kg": 50`))
  plan.forbidden = Periods([Period { from: plan.start, to: plan.start + 60 * closed }])
  plan.orbit = Elements {
    perigee_km: F64(perigee),
    apogee_km: F64(perigee + ovality),
    inclination_deg: F64(inclination),
    true_anomaly_deg: F64(2 * half_anomaly),
  }

  (first, _) = first_revolution(plan, case)
  floor_km = first.average_km + 0.1
  ceiling_km = floor_km + F64(width) / 1000.0
  band = band_of(floor_km, ceiling_km, aim)
  end = plan.start + 2 * day
  forecast = make_forecast(Mission { ..plan, band }, case, end)

  // A lift to an aim can overshoot at once, and the floor gives way if that takes much headroom.
  low_km = if aim is none { floor_km } else { band.lowered(forecast.headroom_km).floor_km }
  expect not forecast.schedule.pairs.is_empty()
  for lap in replay(plan, case, forecast.schedule.pairs, end) {
    pair = lap.pair else continue
    expect average_after(lap.ended, pair) is some(km) and low_km <= km <= ceiling_km
  }
}

test "a craft isn't left to come down while a pair that it could pay for would reach the band" (
  floor: DeepFloor,
  width: Breadth,
  lead: Lead,
  inclination: Degrees,
  aim: AimPercent?,
  case: Case,
) {
  var plan = parse(changed(`"fuel_kg": 2`, `"fuel_kg": 30`))
  height_km = F64(floor + lead)
  plan.orbit = Elements {
    perigee_km: height_km,
    apogee_km: height_km,
    inclination_deg: F64(inclination),
  }

  plan.band = band_of(F64(floor), F64(floor + width), aim)
  end = plan.start + 3 * day
  forecast = make_forecast(plan, case, end)
  pairs = forecast.schedule.pairs
  for lap in replay(plan, case, pairs, end) {
    if lap.pair is some(pair) and average_after(lap.ended, pair) is some(km) {
      expect km <= plan.band.ceiling_km
    }

    if forecast.reentry is not none and lap.pairs_before == pairs.size {
      expect not could_be_saved(plan, forecast, lap.revolution, lap.ended)
    }
  }
}

// A transfer is out by a few percent of its climb, and a higher orbit loses less to the air.
test "a lift passes its aim by little more than the usual pair would fall short of it" (
  floor: ThickFloor,
  width: Breadth,
  rise: Meters,
  ovality: SlightOvalityKm,
  inclination: Degrees,
  case: Case,
) {
  var plan = parse(changed(`"fuel_kg": 2`, `"fuel_kg": 30`))
  (floor_km, aim_km) = (F64(floor), F64(floor) + F64(rise) / 1000.0)
  plan.orbit = Elements {
    perigee_km: floor_km - 10.0,
    apogee_km: floor_km - 10.0 + F64(ovality),
    inclination_deg: F64(inclination),
  }

  plan.band = Band { floor_km, ceiling_km: floor_km + F64(width), aim_km }
  end = plan.start + 2 * day
  for lap in replay(plan, case, make_forecast(plan, case, end).schedule.pairs, end) {
    pair = lap.pair else continue
    average_km = lap.revolution.average_km
    expect average_km < floor_km

    usual = Departure(plan, 0.0, lap.revolution, lap.ended).usual_pair()
    usual_km = average_after(lap.ended, usual) else continue
    short_km = max(aim_km - usual_km, 0.0)
    km = average_after(lap.ended, pair) else plan.reentry_km
    expect km - aim_km <= 2.0 * short_km + 0.1 * (aim_km - average_km)
  }
}
