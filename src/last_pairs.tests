// Last pairs, and when the fuel runs out.
import ./band { Band }
import ./craft { Craft, Kg }
import ./forbidden { Period, Periods }
import ./forecast { Shortage, make_forecast }
import ./lives { whole_life }
import ./mission { Case, parse }
import ./samples { changed, day, short_mission }

type Magnitude = Int where 0 <= it <= 4
type Digits = Int where 0 <= it <= 999
type Impulse = Int where 40 <= it <= 3000
type Kilometers = Int where 1 <= it <= 200
type Hours = Int where 0 <= it <= 72

test "the usual pair flies with exactly enough fuel, and a smaller one with a milligram less" {
  first = whole_life(short_mission).schedule.pairs[0]
  reserve_kg = 2 - first.fuel_kg()
  enough = whole_life(changed(`"reserve_kg": 0.5`, `"reserve_kg": ` + "{reserve_kg}"))
  expect enough.schedule.pairs == [first] and enough.schedule.left_kg == reserve_kg

  short = whole_life(changed(`"reserve_kg": 0.5`, `"reserve_kg": ` + "{reserve_kg + 0.000001}"))
  [last] = short.schedule.pairs else panic("there should be one pair")
  expect last.first.at == first.first.at and last.fuel_kg() == first.fuel_kg() - 0.000001
}

// At 101 kg and 290 km, 10 m takes 5.80 mm/s, which is 135.8 mg for each burn.
test "a last pair flies with just enough fuel for 10 m, and not with a milligram less" {
  one_kg = changed(`"fuel_kg": 2`, `"fuel_kg": 1`)
  usual = whole_life(one_kg.replace(`"reserve_kg": 0.5`, `"reserve_kg": 0`)).schedule.pairs[0]
  enough = whole_life(one_kg.replace(`"reserve_kg": 0.5`, `"reserve_kg": 0.999728`))
  expect enough.schedule.pairs.size == 1 and enough.schedule.usable_kg() == 0

  short = whole_life(one_kg.replace(`"reserve_kg": 0.5`, `"reserve_kg": 0.999729`))
  expect short.schedule.pairs.is_empty() and short.schedule.left_kg == 1
  expect short.shortage == Shortage { at: usual.first.at, needed_kg: usual.fuel_kg() }
}

// The craft is from 1 kg to 10 t, with anything from a milligram to 1% of that above the reserve.
test "the fuel is never said to run out while it would pay for a climb of 10 m" (
  size: Magnitude,
  spare: Digits,
  scarcity: Magnitude,
  impulse: Impulse,
  width: Kilometers,
  closed: Hours,
  case: Case,
) {
  var plan = parse(short_mission)
  dry_kg = Int(10).pow(size)
  plan.craft = Craft {
    dry_mass_kg: Kg.units(1_000_000 * dry_kg),
    fuel_kg: 0.1 + Kg.units(10 * dry_kg * spare / Int(10).pow(scarcity)),
    reserve_kg: 0.1,
    area_m2: F64(dry_kg) / 50.0,
    specific_impulse_s: F64(impulse),
  }

  plan.band = Band { floor_km: 300.0, ceiling_km: 300.0 + F64(width) }
  plan.forbidden = Periods([Period { from: plan.start, to: plan.start + 3600 * closed }])

  forecast = make_forecast(plan, case, plan.start + 10 * day)
  schedule = forecast.schedule
  expect schedule.left_kg >= 0.1
  expect schedule.pairs.all(pair => pair.first.at > plan.start + 3600 * closed)
  if forecast.shortage is none { return }

  // A small climb takes half its height times the orbit's angular speed, which is greatest lowest
  // down. Rounding each burn up adds under 2 mg.
  lowest_km = (forecast.averages else panic("it went round")).lowest_km
  delta_v_m_s = 5.0 * (398_600.5 / (6378.0 + lowest_km).powi(3)).sqrt()
  mass_kg = F64(dry_kg) + F64(schedule.left_kg)
  expect F64(schedule.usable_kg()) < mass_kg * delta_v_m_s / (9.80665 * F64(impulse)) + 2e-6
}
