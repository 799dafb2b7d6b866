// How an orbit decays, and how usual pairs hold it up until reentry or the end of the forecast.
import ./forecast { make_forecast }
import ./lives { unpowered, whole_life }
import ./mission { Case, parse }
import ./samples { changed, day, short_mission }

fn days_aloft(source: Str, case: Case) -> F64 {
  reentry = whole_life(source, case).reentry else panic("it should come down")
  F64(reentry - parse(source).start) / F64(day)
}

test "twice the density halves a craft's life" {
  normal = days_aloft(unpowered, :normal)
  expect (days_aloft(unpowered, :thin) / normal).is_near(2.0, 0.04)
  expect (days_aloft(unpowered, :dense) / normal).is_near(0.5, 0.01)
}

test "twice the area is the same as twice the density" {
  broader = changed(`"area_m2": 2`, `"area_m2": 4`)
  expect days_aloft(broader, :normal) == days_aloft(short_mission, :dense)
}

test "a reentry is only reported if it's before the end" {
  plan = parse(short_mission)
  reentry = whole_life(short_mission, :dense).reentry else panic("it should come down")
  expect make_forecast(plan, :dense, reentry + 1).reentry == reentry
  expect make_forecast(plan, :dense, reentry).reentry is none
}

test "the band is held until the fuel runs out, and then the craft comes down" {
  forecast = whole_life(short_mission, each(Case.all))
  averages = forecast.averages else panic("it went round")
  shortage = forecast.shortage else panic("the fuel should run out")
  expect forecast.schedule.pairs.size == 4 and forecast.schedule.left_kg == 0.5
  expect forecast.schedule.pairs.all(pair => 289.0 < pair.average_km < 290.0)

  // In dense air, the last pair is too small to stop the sinking, and one more average is taken.
  expect 288.9 < averages.lowest_km < 290.0 and 305.0 < averages.highest_km <= 310.0
  expect forecast.schedule.pairs[3].second.at < shortage.at < (forecast.reentry else 0)
}

// Drag at the band's middle is ½ ρ v² Cd A / m, where v is 7.73 km/s less 0.30 km/s of tailwind.
test "the burns make up for what drag takes away" {
  pairs = whole_life(short_mission).schedule.pairs
  made_up = pairs[1..3].sum(pair => pair.first.delta_v_m_s + pair.second.delta_v_m_s)
  drag = 0.5 * 2.5e-11 * 7430.0 * 7430.0 * 2.2 * 2.0 / 101.3
  expect (made_up / (drag * F64(pairs[2].first.at - pairs[0].first.at))).is_near(1.0, 0.03)
}

test "a perigee far below the floor triggers nothing while the average is in the band" {
  plan = parse(changed(`295, "apogee_km": 305`, `250, "apogee_km": 366`))
  forecast = make_forecast(plan, :thin, plan.start + 2 * day)
  expect forecast.schedule.pairs.is_empty()
  expect forecast.averages is some(averages) and 290.0 < averages.lowest_km < 310.0
}

test "a craft that starts below the band is lifted after its first revolution" {
  plan = parse(changed(`295, "apogee_km": 305`, `280, "apogee_km": 280`))
  pairs = make_forecast(plan, :normal, plan.start + day).schedule.pairs
  expect pairs.size == 1 and 89 * 60 <= pairs[0].first.at - plan.start <= 91 * 60
}

test "a pair that the end cuts in two isn't listed" {
  plan = parse(short_mission)
  first = whole_life(short_mission).schedule.pairs[0]
  expect make_forecast(plan, :normal, first.second.at).schedule.pairs.is_empty()
  expect make_forecast(plan, :normal, first.second.at + 1).schedule.pairs == [first]
}

test "a pair isn't started if the craft would reenter before its second burn" {
  source = changed(`295, "apogee_km": 305`, `172, "apogee_km": 172`)
    .replace(`"floor_km": 290, "ceiling_km": 310`, `"floor_km": 170, "ceiling_km": 171`)
  forecast = whole_life(source, :dense)
  expect forecast.averages is some(averages) and averages.lowest_km < 170.0
  expect forecast.schedule.pairs.is_empty() and forecast.shortage is none
  expect forecast.reentry is not none
}
