// Pairs that a forbidden period puts off, and the waits that --lift-ahead lists.
import ./forbidden { Period, Periods }
import ./forecast { Wait, make_forecast }
import ./lives { life_with, unpowered, whole_life }
import ./mission { Mission, parse }
import ./samples { changed, day, forever, short_mission }

// No burn is allowed until `to`, so there's no chance to lift ahead.
fn closed_until(source: Str, to: Int) -> Mission {
  Mission { ..parse(source), forbidden: Periods([Period { from: 0, to }]), lifts_ahead: true }
}

test "one forbidden second on either burn puts the pair off by a second" {
  index = each(0, 3)  // a usual pair, and the last pair
  pair = life_with([]).schedule.pairs[index]
  at = each(pair.first.at, pair.second.at)
  expect life_with([Period { from: at, to: at }]).schedule.pairs[index]
    == pair.moved_to(pair.first.at + 1)
}

test "after a long forbidden period, a larger lift starts at once" {
  usual = life_with([]).schedule.pairs[0]
  period = Period { from: usual.first.at - day, to: usual.first.at + 2 * day }
  late = life_with([period]).schedule.pairs[0]
  expect late.first.at == period.to + 1
  expect late.average_km < 280.0 and late.fuel_kg() > usual.fuel_kg()
}

test "a pair finds two free seconds that are just the right time apart" {
  usual = life_with([]).schedule.pairs[0]
  wanted = usual.moved_to(usual.first.at + 1234)
  periods = [
    Period { from: wanted.second.at + 1, to: wanted.second.at + day },
    Period { from: 0, to: wanted.first.at - 1 },
    Period { from: wanted.first.at + 1, to: wanted.second.at - 1 },
  ]
  expect life_with(periods).schedule.pairs[0] == wanted
}

test "a craft that may never burn comes down as one with no fuel to spare does" {
  forecast = life_with([Period { from: 0, to: forever }])
  expect forecast.schedule.pairs.is_empty() and forecast.schedule.left_kg == 2
  expect forecast.reentry == whole_life(unpowered).reentry
}

test "a wait runs from the lift that's first put off to the next pair, and is listed once" {
  due = life_with([]).schedule.pairs[0].first.at
  plan = closed_until(short_mission, due + each(0, 3600, 2 * day))
  forecast = make_forecast(plan, :normal, due + 5 * day)
  expect forecast.waits == [Wait { from: due, lowest_km: forecast.schedule.pairs[0].average_km }]
  expect make_forecast(Mission { ..plan, lifts_ahead: false }, :normal, due + 5 * day).waits
    .is_empty()
}

test "a wait that no pair ends lasts until reentry or the end of the forecast" {
  due = life_with([]).schedule.pairs[0].first.at
  plan = closed_until(short_mission, forever)
  expect make_forecast(plan, :normal, due).waits.is_empty()

  forecast = make_forecast(plan, :normal, due + each(1, day, 365 * day))
  averages = forecast.averages else panic("it went round")
  expect forecast.waits == [Wait { from: due, lowest_km: averages.lowest_km }]
}

// As the orbit sinks, 10 m gets dearer, until the 272 mg that paid for it at 290 km no longer do.
test "a wait ends with the revolution at which the fuel runs out" {
  source =
    changed(`"fuel_kg": 2`, `"fuel_kg": 1`).replace(`"reserve_kg": 0.5`, `"reserve_kg": 0.999728`)
  plan = closed_until(source, forever)
  forecast = make_forecast(plan, :normal, plan.start + 365 * day)
  shortage = forecast.shortage else panic("the fuel should run out")
  [wait] = forecast.waits else panic("there should be one wait")
  expect wait.from < shortage.at and forecast.reentry is not none
  expect wait.lowest_km == forecast.averages?.lowest_km
}
