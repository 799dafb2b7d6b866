// Forecasts the sample mission, or a changed one, until long after it has come down.
import ./forbidden { Period, Periods }
import ./forecast { Forecast, make_forecast }
import ./mission { Case, Mission, parse }
import ./samples { changed, day, short_mission }

pub const unpowered = changed(`"reserve_kg": 0.5`, `"reserve_kg": 2`)

pub fn whole_life(source: Str, case: Case = :normal) -> Forecast {
  plan = parse(source)
  make_forecast(plan, case, plan.start + 365 * day)
}

pub fn life_with(periods: [Period]) -> Forecast {
  plan = Mission { ..parse(short_mission), forbidden: Periods(periods) }
  make_forecast(plan, :normal, plan.start + 365 * day)
}
