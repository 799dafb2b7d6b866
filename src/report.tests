// Checks the rules on the text that a planner reads, for generated missions.
import ./band { Band }
import ./craft { Craft, DryMass, Mass, Positive }
import ./forbidden { Period, Periods }
import ./forecast { make_forecast }
import ./mission { Case, DensityFactors, parse }
import ./orbit { Elements }
import ./samples { short_mission }

const until = time.Date { year: 2027, month: 3, day: 4 }

fn printed(plan: Mission, case: Case) -> Text {
  report(plan, [make_forecast(plan, case, until.start_of_day().seconds())], until)
}

data Line { pair: Int, at: Int, used_kg: Kg, left_kg: Kg, average_km: F64? }

fn burn_line(line: Str) -> Line? {
  words = line.words().list()
  Line {
    pair: try (try words.first()).to_int(),
    at: (try time.parse(words[1])).seconds(),
    used_kg: try Kg.read(words[words.size - 2]),
    left_kg: try Kg.read(words[words.size - 1]),
    average_km: if words.size == 6 { words[2].to_float() } else { none },
  }
}

type Floor = Int where 230 <= it <= 320
type Width = Int where 1 <= it <= 20
type Grams = Int where 0 <= it <= 3000
type Minute = Int where 0 <= it <= 3 * 24 * 60
type Length = Int where 0 <= it <= 600

test "the printed burns keep every rule" (
  case: Case,
  floor: Floor,
  width: Width,
  usable: Grams,
  reserve: Grams,
  closed: List<(Minute, Length)>,
) {
  sample = parse(short_mission)
  (reserve_kg, fuel_kg) = (Kg.units(1000 * reserve), Kg.units(1000 * (reserve + usable)))
  periods = closed.map(((minute, length)) => Period {
    from: sample.start + 60 * minute,
    to: sample.start + 60 * (minute + length),
  })

  plan = Mission {
    ..sample,
    orbit: Elements { perigee_km: F64(floor), apogee_km: F64(floor + 10), inclination_deg: 51.6 },
    craft: Craft { ..sample.craft, fuel_kg, reserve_kg },
    band: Band { floor_km: F64(floor), ceiling_km: F64(floor + width) },
    forbidden: Periods(periods),
  }

  text = printed(plan, case)
  lines = text.lines().filter_map(line => burn_line(line))
  var left_kg = fuel_kg, previous = plan.start
  for index, line in lines {
    expect line.pair == index / 2 + 1
    expect line.at > previous
    expect not periods.any(period => period.from <= line.at <= period.to)
    expect line.used_kg > 0
      and line.left_kg == left_kg - line.used_kg
      and line.left_kg >= reserve_kg
    if index % 2 == 0 { expect line.average_km is some(km) and km <= F64(floor) }
    left_kg = line.left_kg
    previous = line.at
  }

  expect lines.size % 2 == 0
  totals = text.lines().last() else panic("there's a summary")
  expect totals.words().list()[..3].join(" ") == "{case.name} {lines.size / 2} {left_kg}"
}

type Extreme = least | usual | most

fn Extreme.number(self, usual: Positive) -> Positive {
  match self {
    :least => 5e-324
    :usual => usual
    :most => 1e9
  }
}

fn Extreme.mass(self) -> DryMass {
  match self {
    :least => 0.000001
    :usual => 100
    :most => 1_000_000_000
  }
}

test "the ends of every range still give a report" (
  dry: Extreme,
  fuel: Extreme,
  area: Extreme,
  coefficient: Extreme,
  impulse: Extreme,
  dense: Bool,
  orbit: Elements,
  band: Band,
) {
  plan = Mission {
    ..parse(short_mission),
    orbit,
    band,
    craft: Craft {
      dry_mass_kg: dry.mass(),
      fuel_kg: fuel.mass(),
      reserve_kg: 0,
      area_m2: area.number(2.0),
      drag_coefficient: coefficient.number(2.2),
      specific_impulse_s: impulse.number(220.0),
    },
    density_factors: DensityFactors { thin: 5e-324, dense: 1e9 },
    reentry_km: 0.0,
  }

  text = printed(plan, if dense { :dense } else { :thin })
  expect not text.contains("NaN") and not text.contains("inf")
}

type Centimeters = Int where 0 <= it <= 100_000

// Few missions need headroom, so it's added to forecasts with and without pairs and shortages.
test "the report only speaks of lifts that it lists, or of one for which no pair fits" (
  case: Case,
  usable: Grams,
  flown: Minute,
  headroom: Centimeters,
) {
  var plan = parse(short_mission)
  plan.craft = Craft { ..plan.craft, fuel_kg: Kg.units(100 * usable), reserve_kg: 0 }
  plan.band = Band { floor_km: 299.0, ceiling_km: 301.0 }
  var forecast = make_forecast(plan, case, plan.start + 60 * flown)
  forecast.headroom_km = F64(headroom) / 1e5

  text = report(plan, [forecast], until)
  lines = text.lines()
  var said = lines.filter(line => line.contains("lift"))
  if forecast.unmet_from is some(at) {
    expect said.remove(0)
      == "A lift is due from {timestamp(at)}, but no pair fits before the forecast ends."
  }

  if headroom == 0 {
    expect said.is_empty()
  } else if lines.any(line => burn_line(line) is not none) {
    clear = "{forecast.headroom_km.to_fixed(2)} km clear of the ceiling"
    expect said == ["The average drifts up between burns, so lifts stay {clear}."]
  } else {
    expect said == ["No lift is made, since the average would later drift over the ceiling."]
  }
}
