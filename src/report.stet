// Writes the forecasts out for a person to read.
import time
import unicode
import ./forecast { Forecast }

pub fn report(forecasts: [Forecast], until: time.Date) -> Text {
  var rows: List<List<Text>> = [["Air", "Reentry"]]
  for forecast in forecasts {
    rows.push([forecast.case.name, date(forecast.reentry, until)])
  }

  unicode.format_table(rows, [])
}

fn date(event: Int?, until: time.Date) -> Text {
  if event is some(at) { "{time.date(Moment.from_seconds(at))}" } else { "not before {until}" }
}
