// Tries --lift-ahead at its edges, through whole forecasts.
import ./band { Band }
import ./craft { Craft, Kg }
import ./flight { after_pair }
import ./forbidden { Period, Periods }
import ./forecast { Forecast, make_forecast }
import ./mission { Case, parse }
import ./orbit { Elements }
import ./ranges { AimPercent, Degrees, OvalityKm, band_of }
import ./replays { replay }
import ./samples { changed, day, forever, oval_mission, short_mission }

fn ahead_of(plan: Mission, periods: [Period]) -> Mission {
  Mission { ..plan, forbidden: Periods(periods), lifts_ahead: true }
}

data End { at: Int, average_km: F64 }

// Returns the ends of the revolutions of a craft that never burns, in normal air.
fn coasted(plan: Mission, days: Int) -> List<End> {
  laps = replay(plan, :normal, [], plan.start + days * day)
  laps.map(lap => End { at: lap.ended.now, average_km: lap.revolution.average_km })
}

// Forbids every burn from just after the pair that could start at `chance`.
fn closed_after(plan: Mission, chance: Int) -> Forecast {
  make_forecast(
    ahead_of(plan, [Period { from: chance + 3600, to: forever }]),
    :normal,
    chance + day,
  )
}

test "one forbidden second on either burn of the next lift brings it a revolution forward" {
  plan = parse(short_mission)
  due = make_forecast(plan, :normal, plan.start + 10 * day).schedule.pairs[0]
  at = each(due.first.at, due.second.at)
  forecast = make_forecast(ahead_of(plan, [Period { from: at, to: at }]), :normal, at + day)
  [early] = forecast.schedule.pairs else panic("there should be one pair")
  expect early.first.at == coasted(plan, 10).last_where(end => end.at < due.first.at)?.at
  expect early.averts_wait_at == due.first.at and forecast.waits.is_empty()

  between = Period { from: due.first.at + 1, to: due.second.at - 1 }
  expect make_forecast(ahead_of(plan, [between]), :normal, at + day).schedule.pairs == [due]
}

test "the look ahead takes in a revolution that ends after 365 days, but not a minute later" {
  var plan = parse(changed(`295, "apogee_km": 305`, `390, "apogee_km": 400`))
  plan.craft = Craft { ..plan.craft, area_m2: 0.2 }
  ends = coasted(plan, 400)
  late = each(0, 60)
  times = Set.of(ends.map(end => end.at))
  chance = ends.first_where(end => times.has(end.at + 365 * day + late)) else panic("none fits")
  due = ends.first_where(end => end.at == chance.at + 365 * day + late) else panic("it was found")
  plan.band = Band { floor_km: due.average_km + 1e-6, ceiling_km: 400.0 }
  expect ends.first_where(end => end.average_km < plan.band.floor_km) == due

  found = closed_after(plan, chance.at).schedule.pairs.map(pair => pair.averts_wait_at)
  expect found == if late == 0 { [due.at] } else { [] }
}

test "a chance needs a climb of 10 m, which is nine tenths of 11.12 m" {
  var plan = parse(short_mission)
  first = coasted(plan, 1)[0]
  plan.band = Band { floor_km: 290.0, ceiling_km: first.average_km + 0.01112 }
  expect closed_after(plan, first.at).schedule.pairs.size == 1

  plan.band = Band { floor_km: 290.0, ceiling_km: first.average_km + 0.01111 }
  expect closed_after(plan, first.at).schedule.pairs.is_empty()
}

test "with an aim, a chance needs the whole 10 m under it" {
  var plan = parse(short_mission)
  first = coasted(plan, 1)[0]
  (room_km, pairs) = each((0.01001, 1), (0.00999, 0), (0.0, 0), (-1.0, 0))
  plan.band = Band { ..plan.band, aim_km: first.average_km + room_km }
  expect closed_after(plan, first.at).schedule.pairs.size == pairs
}

test "the look ahead finds nothing if the craft would reenter first" {
  var plan = parse(short_mission)
  ends = coasted(plan, 60)
  lowest_km = ends[ends.size - 1].average_km
  plan.band = Band { floor_km: lowest_km + 0.001, ceiling_km: 310.0 }
  expect closed_after(plan, ends[0].at).schedule.pairs.size == 1

  plan.band = Band { floor_km: lowest_km - 0.001, ceiling_km: 310.0 }
  expect closed_after(plan, ends[0].at).schedule.pairs.is_empty()
}

// 272 mg pays for 10 m as far down as 290 km, and 274 mg as far down as 270 km.
test "the look ahead finds nothing if the fuel would run out first" {
  var plan = parse(short_mission)
  first = coasted(plan, 1)[0]
  plan.band = Band { floor_km: 270.0, ceiling_km: 310.0 }
  plan.craft = Craft { ..plan.craft, fuel_kg: 1, reserve_kg: 0.999726 }
  expect closed_after(plan, first.at).schedule.pairs.size == 1

  plan.craft = Craft { ..plan.craft, reserve_kg: 0.999728 }
  expect closed_after(plan, first.at).schedule.pairs.is_empty()
  expect closed_after(
    Mission { ..plan, band: parse(short_mission).band },
    first.at,
  ).schedule.pairs.size == 1
}

type Minute = Int where 0 <= it <= 4 * 24 * 60
type Perigee = Int where 280 <= it <= 1000
type Meters = Int where 1 <= it <= 100
type Scale = Int where 0 <= it <= 2
type Grams = Int where 0 <= it <= 2000

// The orbit starts in the middle of a band that's from 1 m to 10 km wide.
data Sketch {
  perigee: Perigee,
  ovality: OvalityKm,
  inclination: Degrees,
  half_argument: Degrees,
  width: Meters,
  scale: Scale,
  usable: Grams,
  aim: AimPercent?,
}

fn Sketch.mission(self) -> Mission {
  var plan = parse(oval_mission(0.0, 1000.0, 1001.0))
  plan.craft = Craft { ..plan.craft, fuel_kg: 1 + Kg.units(1000 * @usable), area_m2: 15.0 }
  plan.orbit = Elements {
    perigee_km: F64(@perigee),
    apogee_km: F64(@perigee + @ovality),
    inclination_deg: F64(@inclination),
    argument_of_perigee_deg: F64(2 * @half_argument),
  }

  (middle_km, half_km) =
    (coasted(plan, 1)[0].average_km, F64(@width * Int(10).pow(@scale)) / 2000.0)
  plan.band = band_of(middle_km - half_km, middle_km + half_km, @aim)
  plan
}

test "with nothing forbidden, the option changes nothing" (sketch: Sketch, case: Case) {
  plan = sketch.mission()
  end = plan.start + 5 * day
  (ahead, usual) = (make_forecast(ahead_of(plan, []), case, end), make_forecast(plan, case, end))
  expect ahead.schedule.pairs == usual.schedule.pairs and ahead.waits.is_empty()
  expect ahead.headroom_km == usual.headroom_km and ahead.averages == usual.averages
  expect ahead.shortage == usual.shortage and ahead.reentry == usual.reentry
}

test "an early pair is needed, and keeps clear of the reserve, the periods and the ceiling" (
  sketch: Sketch,
  case: Case,
  closed: List<(Minute, Minute)>,
) {
  sample = sketch.mission()
  periods = closed.map(((minute, length)) => Period {
    from: sample.start + 60 * minute,
    to: sample.start + 60 * (minute + length),
  })

  plan = ahead_of(sample, periods)
  end = plan.start + 8 * day
  pairs = make_forecast(plan, case, end + day).schedule.pairs
  for lap in replay(plan, case, pairs, end) {
    expect lap.pairs_before == 0 or lap.revolution.average_km <= plan.band.ceiling_km
    pair = lap.pair else continue
    if pair.averts_wait_at is some(at) {
      expect pair.first.at == lap.ended.now
      var without = copy lap.ended, average_km = lap.revolution.average_km
      while without.now < at { average_km = without.fly_revolution().average_km }
      expect without.now == at and average_km < plan.band.floor_km
      expect periods.any(period => period.from <= at + 3600 and at <= period.to)
    } else {
      expect lap.revolution.average_km < plan.band.floor_km
    }

    for burn in [pair.first, pair.second] {
      expect not periods.any(period => period.from <= burn.at <= period.to)
    }

    expect after_pair(lap.ended, pair) is some(lifted)
      and lifted.mass_kg >= plan.craft.dry_mass_kg + plan.craft.reserve_kg
  }
}
