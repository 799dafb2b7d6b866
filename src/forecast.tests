import ./mission { parse }
import ./samples { changed, short_mission }

const day = 24 * 3600

fn days_aloft(source: Str, case: Case) -> F64 {
  plan = parse(source)
  reentry = forecast(plan, case, plan.start + 365 * day).reentry else panic("it should come down")
  F64(reentry - plan.start) / F64(day)
}

test "twice the density halves a craft's life" {
  normal = days_aloft(short_mission, :normal)
  expect (days_aloft(short_mission, :thin) / normal).is_near(2.0, 0.04)
  expect (days_aloft(short_mission, :dense) / normal).is_near(0.5, 0.01)
}

test "twice the area is the same as twice the density" {
  broader = changed(`"area_m2": 2`, `"area_m2": 4`)
  expect days_aloft(broader, :normal) == days_aloft(short_mission, :dense)
}

test "a reentry is only reported if it's before the end" {
  plan = parse(short_mission)
  reentry = forecast(plan, :dense, plan.start + 365 * day).reentry else panic("it should come down")
  expect forecast(plan, :dense, reentry + 1).reentry == reentry
  expect forecast(plan, :dense, reentry).reentry is none
}
