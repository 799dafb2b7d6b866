// Writes the forecasts out for a person to read: each case's burns, and then a summary.
import time
import unicode
import ./craft { Kg }
import ./forecast { Forecast }
import ./mission { Mission }
import ./schedule { Schedule }

pub fn report(mission: Mission, forecasts: [Forecast], until: time.Date) -> Text {
  var sections = forecasts.map(forecast => details(mission, forecast))
  sections.push(summary(forecasts, until))
  sections.join("\n")
}

fn details(mission: Mission, forecast: Forecast) -> Text {
  factor = mission.density_factors.of_case(forecast.case)
  var text = "In {forecast.case.name} air (the table's density x {factor})\n"
  text.add(
    if forecast.schedule.pairs.is_empty() { "No burns.\n" } else { burns(forecast.schedule) }
  )

  text.add(early_pairs_and_waits(forecast))
  if forecast.unmet_from is some(at) {
    limit = if forecast.reentry is none { "the forecast ends" } else { "reentry" }
    text.add("A lift is due from {timestamp(at)}, but no pair fits before {limit}.\n")
  }

  if forecast.averages is some(averages) {
    text.add("While the fuel lasts, the average altitude is ")
    text.add("{averages.lowest_km.to_fixed(2)} to {averages.highest_km.to_fixed(2)} km.\n")
  }

  if forecast.headroom_km > 0.0 {
    if forecast.schedule.pairs.is_empty() {
      text.add("No lift is made, since the average would later drift over the ceiling.\n")
    } else {
      text.add("The average drifts up between burns, so lifts stay ")
      text.add("{forecast.headroom_km.to_fixed(2)} km clear of the ceiling.\n")
    }
  }

  if forecast.shortage is some(shortage) {
    text.add(
      "The fuel runs out at {timestamp(shortage.at)}: a pair needs {shortage.needed_kg} kg, "
    )
    text.add("and there's {forecast.schedule.usable_kg()} kg above the reserve.\n")
  }

  text
}

fn burns(schedule: Schedule) -> Text {
  var rows: List<List<Text>> = [
    ["Pair", "Time", "Average (km)", "Delta-v (m/s)", "Fuel used (kg)", "Fuel left (kg)"],
  ]
  var left_kg: Kg = schedule.loaded_kg
  for index, pair in schedule.pairs {
    for (burn, average) in [(pair.first, pair.average_km.to_fixed(2)), (pair.second, "")] {
      left_kg -= burn.fuel_kg
      delta_v = burn.delta_v_m_s.to_fixed(3)
      rows.push([
        "{index + 1}",
        timestamp(burn.at),
        average,
        delta_v,
        "{burn.fuel_kg}",
        "{left_kg}",
      ])
    }
  }

  unicode.format_table(rows, [:right, :left, :right, :right, :right, :right])
}

fn early_pairs_and_waits(forecast: Forecast) -> Text {
  var lines = List<(Int, Text)>()
  for index, pair in forecast.schedule.pairs {
    wait_at = pair.averts_wait_at else continue
    reason = "without it, a lift would have to wait from {timestamp(wait_at)}"
    lines.push((pair.first.at, "Pair {index + 1} is early: {reason}.\n"))
  }

  for wait in forecast.waits {
    cost = "the average sinks to {wait.lowest_km.to_fixed(2)} km"
    lines.push((wait.from, "A lift has to wait from {timestamp(wait.from)}, and {cost}.\n"))
  }

  lines.sort_by(((at, _)) => at)
  lines.map(((_, line)) => line).join("")
}

fn summary(forecasts: [Forecast], until: time.Date) -> Text {
  var rows: List<List<Text>> = [["Air", "Pairs", "Fuel left (kg)", "Fuel runs out", "Reentry"]]
  for forecast in forecasts {
    reentry = if forecast.reentry is some(at) { date(at) } else { "not before {until}" }
    fuel_out = match (forecast.shortage, forecast.reentry) {
      (some(shortage), _) => date(shortage.at)
      (none, some(_)) => "not before reentry"
      (none, none) => "not before {until}"
    }

    schedule = forecast.schedule
    rows.push([
      forecast.case.name,
      "{schedule.pairs.size}",
      "{schedule.left_kg}",
      fuel_out,
      reentry,
    ])
  }

  unicode.format_table(rows, [:left, :right, :right])
}

fn date(at: Int) -> Text { "{time.date(Moment.from_seconds(at))}" }
fn timestamp(at: Int) -> Text { "{time.Timestamp.of(Moment.from_seconds(at))}" }
