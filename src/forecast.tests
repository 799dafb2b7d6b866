import ./band { Band }
import ./craft { Craft }
import ./forbidden { Period, Periods }
import ./mission { Mission, parse }
import ./orbit { Elements }
import ./ranges { AimPercent, Degrees, OvalityKm, SlightOvalityKm, band_of }
import ./replays { average_after, first_revolution, replay }
import ./samples { changed, day, forever, oval_mission, short_mission }

const unpowered = changed(`"reserve_kg": 0.5`, `"reserve_kg": 2`)

fn whole_life(source: Str, case: Case = :normal) -> Forecast {
  plan = parse(source)
  make_forecast(plan, case, plan.start + 365 * day)
}

fn days_aloft(source: Str, case: Case) -> F64 {
  reentry = whole_life(source, case).reentry else panic("it should come down")
  F64(reentry - parse(source).start) / F64(day)
}

test "twice the density halves a craft's life" {
  normal = days_aloft(unpowered, :normal)
  expect (days_aloft(unpowered, :thin) / normal).is_near(2.0, 0.04)
  expect (days_aloft(unpowered, :dense) / normal).is_near(0.5, 0.01)
}

test "twice the area is the same as twice the density" {
  broader = changed(`"area_m2": 2`, `"area_m2": 4`)
  expect days_aloft(broader, :normal) == days_aloft(short_mission, :dense)
}

test "a reentry is only reported if it's before the end" {
  plan = parse(short_mission)
  reentry = whole_life(short_mission, :dense).reentry else panic("it should come down")
  expect make_forecast(plan, :dense, reentry + 1).reentry == reentry
  expect make_forecast(plan, :dense, reentry).reentry is none
}

test "the band is held until the fuel runs out, and then the craft comes down" {
  forecast = whole_life(short_mission, each(Case.all))
  averages = forecast.averages else panic("it went round")
  shortage = forecast.shortage else panic("the fuel should run out")
  expect forecast.schedule.pairs.size == 4 and forecast.schedule.left_kg == 0.5
  expect forecast.schedule.pairs.all(pair => 289.0 < pair.average_km < 290.0)

  // In dense air, the last pair is too small to stop the sinking, and one more average is taken.
  expect 288.9 < averages.lowest_km < 290.0 and 305.0 < averages.highest_km <= 310.0
  expect forecast.schedule.pairs[3].second.at < shortage.at < (forecast.reentry else 0)
}

// Drag at the band's middle is ½ ρ v² Cd A / m, where v is 7.73 km/s less 0.30 km/s of tailwind.
test "the burns make up for what drag takes away" {
  pairs = whole_life(short_mission).schedule.pairs
  made_up = pairs[1..3].sum(pair => pair.first.delta_v_m_s + pair.second.delta_v_m_s)
  drag = 0.5 * 2.5e-11 * 7430.0 * 7430.0 * 2.2 * 2.0 / 101.3
  expect (made_up / (drag * F64(pairs[2].first.at - pairs[0].first.at))).is_near(1.0, 0.03)
}

test "a perigee far below the floor triggers nothing while the average is in the band" {
  plan = parse(changed(`295, "apogee_km": 305`, `250, "apogee_km": 366`))
  forecast = make_forecast(plan, :thin, plan.start + 2 * day)
  expect forecast.schedule.pairs.is_empty()
  expect forecast.averages is some(averages) and 290.0 < averages.lowest_km < 310.0
}

test "a craft that starts below the band is lifted after its first revolution" {
  plan = parse(changed(`295, "apogee_km": 305`, `280, "apogee_km": 280`))
  pairs = make_forecast(plan, :normal, plan.start + day).schedule.pairs
  expect pairs.size == 1 and 89 * 60 <= pairs[0].first.at - plan.start <= 91 * 60
}

test "the usual pair flies with exactly enough fuel, and a smaller one with a milligram less" {
  first = whole_life(short_mission).schedule.pairs[0]
  reserve_kg = 2 - first.fuel_kg()
  enough = whole_life(changed(`"reserve_kg": 0.5`, `"reserve_kg": ` + "{reserve_kg}"))
  expect enough.schedule.pairs == [first] and enough.schedule.left_kg == reserve_kg

  short = whole_life(changed(`"reserve_kg": 0.5`, `"reserve_kg": ` + "{reserve_kg + 0.000001}"))
  [last] = short.schedule.pairs else panic("there should be one pair")
  expect last.first.at == first.first.at and last.fuel_kg() == first.fuel_kg() - 0.000001
}

// At 101 kg and 290 km, 10 m takes 5.80 mm/s, which is 135.8 mg for each burn.
test "a last pair flies with just enough fuel for 10 m, and not with a milligram less" {
  one_kg = changed(`"fuel_kg": 2`, `"fuel_kg": 1`)
  usual = whole_life(one_kg.replace(`"reserve_kg": 0.5`, `"reserve_kg": 0`)).schedule.pairs[0]
  enough = whole_life(one_kg.replace(`"reserve_kg": 0.5`, `"reserve_kg": 0.999728`))
  expect enough.schedule.pairs.size == 1 and enough.schedule.usable_kg() == 0

  short = whole_life(one_kg.replace(`"reserve_kg": 0.5`, `"reserve_kg": 0.999729`))
  expect short.schedule.pairs.is_empty() and short.schedule.left_kg == 1
  expect short.shortage == Shortage { at: usual.first.at, needed_kg: usual.fuel_kg() }
}

test "a pair that the end cuts in two isn't listed" {
  plan = parse(short_mission)
  first = whole_life(short_mission).schedule.pairs[0]
  expect make_forecast(plan, :normal, first.second.at).schedule.pairs.is_empty()
  expect make_forecast(plan, :normal, first.second.at + 1).schedule.pairs == [first]
}

test "a pair isn't started if the craft would reenter before its second burn" {
  source = changed(`295, "apogee_km": 305`, `172, "apogee_km": 172`)
    .replace(`"floor_km": 290, "ceiling_km": 310`, `"floor_km": 170, "ceiling_km": 171`)
  forecast = whole_life(source, :dense)
  expect forecast.averages is some(averages) and averages.lowest_km < 170.0
  expect forecast.schedule.pairs.is_empty() and forecast.shortage is none
  expect forecast.reentry is not none
}

fn life_with(periods: [Period]) -> Forecast {
  plan = Mission { ..parse(short_mission), forbidden: Periods(periods) }
  make_forecast(plan, :normal, plan.start + 365 * day)
}

test "one forbidden second on either burn puts the pair off by a second" {
  index = each(0, 3)  // a usual pair, and the last pair
  pair = life_with([]).schedule.pairs[index]
  at = each(pair.first.at, pair.second.at)
  expect life_with([Period { from: at, to: at }]).schedule.pairs[index]
    == pair.moved_to(pair.first.at + 1)
}

test "after a long forbidden period, a larger lift starts at once" {
  usual = life_with([]).schedule.pairs[0]
  period = Period { from: usual.first.at - day, to: usual.first.at + 2 * day }
  late = life_with([period]).schedule.pairs[0]
  expect late.first.at == period.to + 1
  expect late.average_km < 280.0 and late.fuel_kg() > usual.fuel_kg()
}

test "a pair finds two free seconds that are just the right time apart" {
  usual = life_with([]).schedule.pairs[0]
  wanted = usual.moved_to(usual.first.at + 1234)
  periods = [
    Period { from: wanted.second.at + 1, to: wanted.second.at + day },
    Period { from: 0, to: wanted.first.at - 1 },
    Period { from: wanted.first.at + 1, to: wanted.second.at - 1 },
  ]
  expect life_with(periods).schedule.pairs[0] == wanted
}

test "a craft that may never burn comes down as one with no fuel to spare does" {
  forecast = life_with([Period { from: 0, to: forever }])
  expect forecast.schedule.pairs.is_empty() and forecast.schedule.left_kg == 2
  expect forecast.reentry == whole_life(unpowered).reentry
}

test "an oval orbit's drift doesn't take it over a band that's 20 m wide" {
  plan = parse(oval_mission(90.0, 1240.0, 1240.02))
  end = plan.start + 550 * day
  expect attempt(plan, :thin, end, 0.0).went_over

  forecast = make_forecast(plan, :thin, end)
  expect forecast.averages is some(averages) and 1240.0 < averages.highest_km <= 1240.02
  expect forecast.schedule.pairs.size > 50
  expect forecast.schedule.pairs[3..].all(pair => 1239.95 < pair.average_km < 1240.0)
}

// At this inclination the perigee stands still, so the drift goes one way for decades.
fn drifting_mission() -> Mission {
  var plan = parse(oval_mission(63.43, 1243.5, 1244.2))
  plan.orbit.argument_of_perigee_deg = 135.0
  plan.craft.area_m2 = 0.001
  plan
}

test "a drift that takes months to reach the ceiling makes the lift smaller, and no later" {
  plan = drifting_mission()
  brief = make_forecast(plan, :thin, plan.start + 30 * day)
  expect brief.headroom_km == 0.0

  long = make_forecast(plan, :thin, plan.start + 500 * day)
  expect long.headroom_km > 0.0
  expect long.averages is some(averages) and 1244.0 < averages.highest_km <= 1244.2
  expect long.schedule.pairs.size == 1
  expect long.schedule.pairs[0].first.at == brief.schedule.pairs[0].first.at
}

test "a last pair that would drift over the ceiling gives way to headroom, as any pair does" {
  var plan = drifting_mission()
  usual = make_forecast(plan, :thin, plan.start + day).schedule.pairs[0]
  plan.craft.reserve_kg = plan.craft.fuel_kg - usual.fuel_kg() + 0.0001
  expect make_forecast(plan, :thin, plan.start + day).schedule.usable_kg() == 0

  long = make_forecast(plan, :thin, plan.start + 500 * day)
  expect long.headroom_km > 0.0 and long.schedule.pairs.size == 1 and long.shortage is none
  expect long.averages is some(averages) and averages.highest_km <= 1244.2
}

// Over the equator, a transfer goes a little higher than it's worked out to.
fn aiming_at_ceiling() -> Mission {
  source = changed(`295, "apogee_km": 305`, `400, "apogee_km": 400`)
    .replace("51.6", "0")
    .replace(`290, "ceiling_km": 310`, `391, "ceiling_km": 411, "aim_km": 411`)
    .replace(`"height_km": 400`, `"height_km": 411`)
    .replace(`"area_m2": 2`, `"area_m2": 0.2`)
  parse(source)
}

// Leaves a milligram too little for the usual pair, so that a last pair overshoots in its place.
fn with_last_pair(take plan: Mission) -> Mission {
  (revolution, flight) = first_revolution(plan, :thin)
  usual = Departure(plan, 0.0, revolution, flight).usual_pair()
  craft = Craft { ..plan.craft, reserve_kg: plan.craft.fuel_kg - usual.fuel_kg() + 0.000001 }
  Mission { ..plan, craft }
}

test "a usual pair that would overshoot is shrunk, and needs no headroom" {
  plan = aiming_at_ceiling()
  forecast = make_forecast(plan, :thin, plan.start + day)
  expect forecast.headroom_km == 0.0 and forecast.schedule.pairs.size == 1
  expect forecast.averages is some(averages) and averages.highest_km.is_near(410.99, 0.001)
}

// Flown again with headroom, the usual pair is paid for, and is shrunk under the lowered ceiling.
test "an aim that a last pair would overshoot gives way to the ceiling" {
  plan = with_last_pair(aiming_at_ceiling())
  forecast = make_forecast(plan, :thin, plan.start + day)
  expect forecast.headroom_km == 2.0 and forecast.schedule.pairs.size == 1
  expect forecast.averages is some(averages) and averages.highest_km.is_near(408.99, 0.001)
}

// The climb is so long that the shrunken pair's second burn comes a second before the usual one's.
test "a shrunken pair waits until its own burns are allowed" {
  var plan = aiming_at_ceiling()
  plan.craft = Craft { ..plan.craft, fuel_kg: 20 }
  plan.band = Band { floor_km: 400.0, ceiling_km: 800.0, aim_km: 800.0 }
  pair = make_forecast(plan, :thin, plan.start + day).schedule.pairs[0]
  (revolution, flight) = first_revolution(plan, :thin)
  usual = Departure(plan, 0.0, revolution, flight).usual_pair()
  expect usual.second.at == pair.second.at + 1

  at = each(pair.first.at, pair.second.at)
  plan.forbidden = Periods([Period { from: at, to: at }])
  forecast = make_forecast(plan, :thin, plan.start + day)
  expect forecast.headroom_km == 0.0 and forecast.schedule.pairs[0].first.at == pair.first.at + 1
}

test "a pair that's listed just before the end doesn't overshoot unseen" {
  plan = if each(false, true) { with_last_pair(aiming_at_ceiling()) } else { aiming_at_ceiling() }
  pair = make_forecast(plan, :thin, plan.start + day).schedule.pairs[0]
  expect make_forecast(plan, :thin, pair.second.at + each(1, 3600)).schedule.pairs == [pair]
}

test "an aim that the average would drift up from gives way to the ceiling, and no further" {
  var plan = drifting_mission()
  plan.band = Band { ..plan.band, aim_km: 1244.1 }
  expect make_forecast(plan, :thin, plan.start + 30 * day).headroom_km == 0.0

  long = make_forecast(plan, :thin, plan.start + 500 * day)
  expect long.headroom_km > 0.1 and long.schedule.pairs.size == 1
  expect long.averages is some(averages) and 1244.0 < averages.highest_km <= 1244.2
}

type Perigee = Int where 350 <= it <= 1000
type Millimeters = Int where 1 <= it <= 1000
type Scale = Int where 0 <= it <= 3

test "a band from 1 mm to 1 km wide is held from below, and never overshot" (
  perigee: Perigee,
  ovality: OvalityKm,
  inclination: Degrees,
  half_argument: Degrees,
  width: Millimeters,
  scale: Scale,
  aim: AimPercent?,
  case: Case,
) {
  var plan = parse(oval_mission(0.0, 1000.0, 1001.0))
  plan.orbit = Elements {
    perigee_km: F64(perigee),
    apogee_km: F64(perigee + ovality),
    inclination_deg: F64(inclination),
    argument_of_perigee_deg: F64(2 * half_argument),
  }

  (first, _) = first_revolution(plan, case)
  floor_km = first.average_km + 0.005
  ceiling_km = floor_km + F64(width * Int(10).pow(scale)) / 1e6
  plan.band = band_of(floor_km, ceiling_km, aim)
  end = plan.start + 20 * day
  forecast = make_forecast(plan, case, end + day)
  for lap in replay(plan, case, forecast.schedule.pairs, end) {
    average_km = lap.revolution.average_km
    expect lap.pairs_before == 0 or average_km <= ceiling_km
    if lap.pair is some(pair) {
      expect average_km < floor_km and pair.first.at == lap.ended.now
    } else if average_km < floor_km - 0.1 {
      // Three weeks of drift never call for so much headroom, so only a shortage excuses this.
      expect forecast.shortage is some(shortage) and shortage.at <= lap.ended.now
    }
  }
}

// In this air, a revolution takes nearly the whole band's width off the orbit.
test "a low band that's a kilometer wide is held against the drag" {
  source = changed(`295, "apogee_km": 305`, `279, "apogee_km": 279`)
    .replace(`"floor_km": 290, "ceiling_km": 310`, `"floor_km": 280, "ceiling_km": 281`)
  forecast = whole_life(source, :dense)
  averages = forecast.averages else panic("it went round")
  expect forecast.schedule.pairs.size > 5
  expect 280.0 <= averages.highest_km <= 281.0
}

test "a craft that its engine could hold up doesn't come down with fuel to spare" {
  source = changed(`295, "apogee_km": 305`, `195, "apogee_km": 195`)
    .replace(`"floor_km": 290, "ceiling_km": 310`, `"floor_km": 190, "ceiling_km": 195`)
    .replace(`"fuel_kg": 2`, `"fuel_kg": 20`)
  expect whole_life(source, :dense).schedule.usable_kg() < 2
}

test "the usual lift is flown if the fuel won't pay for one that reaches the band" {
  source = changed(`295, "apogee_km": 305`, `260, "apogee_km": 260`)
    .replace(`"floor_km": 290`, `"floor_km": 309`)
    .replace(`"fuel_kg": 2`, `"fuel_kg": 3`)
  expect whole_life(source).schedule.pairs[0].fuel_kg() > 1.4

  short = whole_life(source.replace(`"reserve_kg": 0.5`, `"reserve_kg": 1.7`))
  [usual, last] = short.schedule.pairs else panic("there should be two pairs")
  expect usual.fuel_kg() > 1.2 and usual.fuel_kg() + last.fuel_kg() == 1.3
  expect short.averages is some(averages) and 300.0 < averages.highest_km < 309.0
}

type LowPerigee = Int where 230 <= it <= 400
type Meters = Int where 10 <= it <= 5000
type Minutes = Int where 0 <= it <= 360

test "while there's fuel, every pair puts the average back in the band" (
  perigee: LowPerigee,
  ovality: OvalityKm,
  inclination: Degrees,
  half_anomaly: Degrees,
  width: Meters,
  aim: AimPercent?,
  closed: Minutes,
  case: Case,
) {
  var plan = parse(changed(`"fuel_kg": 2`, `"fuel_kg": 50`))
  plan.forbidden = Periods([Period { from: plan.start, to: plan.start + 60 * closed }])
  plan.orbit = Elements {
    perigee_km: F64(perigee),
    apogee_km: F64(perigee + ovality),
    inclination_deg: F64(inclination),
    true_anomaly_deg: F64(2 * half_anomaly),
  }

  (first, _) = first_revolution(plan, case)
  floor_km = first.average_km + 0.1
  ceiling_km = floor_km + F64(width) / 1000.0
  band = band_of(floor_km, ceiling_km, aim)
  end = plan.start + 2 * day
  forecast = make_forecast(Mission { ..plan, band }, case, end)

  // A lift to an aim can overshoot at once, and the floor gives way if that takes much headroom.
  low_km = if aim is none { floor_km } else { band.lowered(forecast.headroom_km).floor_km }
  expect not forecast.schedule.pairs.is_empty()
  for lap in replay(plan, case, forecast.schedule.pairs, end) {
    pair = lap.pair else continue
    expect average_after(lap.ended, pair) is some(km) and low_km <= km <= ceiling_km
  }
}

type Climb = Int where 1 <= it <= 200
type HundredsOfMeters = Int where 1 <= it <= 50
type HighAimPercent = AimPercent where it >= 26

// The forecast ends in the revolution after the first pair, so there's no time for drift. The aim
// is at least 25 m over the floor, which leaves room for a pair that's sent 10 m under it.
test "a lift to an aim reaches the band without headroom, however its transfer errs" (
  perigee: Perigee,
  inclination: Degrees,
  climb: Climb,
  width: HundredsOfMeters,
  aim: HighAimPercent,
  closed: Minutes,
  case: Case,
) {
  var plan = parse(oval_mission(0.0, 1000.0, 1001.0))
  plan.craft = Craft { ..plan.craft, fuel_kg: 50 }
  plan.forbidden = Periods([Period { from: plan.start, to: plan.start + 60 * closed }])
  plan.orbit = Elements {
    perigee_km: F64(perigee),
    apogee_km: F64(perigee),
    inclination_deg: F64(inclination),
  }

  (first, flight) = first_revolution(plan, case)
  floor_km = first.average_km + F64(climb)
  ceiling_km = floor_km + F64(width) / 10.0
  band = band_of(floor_km, ceiling_km, aim)
  end = max(flight.now, plan.start + 60 * closed) + 90 * 60
  forecast = make_forecast(Mission { ..plan, band }, case, end)

  [pair] = forecast.schedule.pairs else panic("there should be one pair")
  expect forecast.headroom_km == 0.0
  expect pair.first.at == max(flight.now, plan.start + 60 * closed + 1)
  expect average_after(flight, pair) is some(km) and floor_km <= km <= ceiling_km
}

test "the floor of a 10 m band gives way if a lift to the aim would overshoot its ceiling" {
  var plan = parse(changed(`"fuel_kg": 2`, `"fuel_kg": 50`))
  plan.orbit = Elements { perigee_km: 396.0, apogee_km: 1393.0, inclination_deg: 9.0 }
  (first, _) = first_revolution(plan, :thin)
  floor_km = first.average_km + 0.1
  plan.band = band_of(floor_km, floor_km + 0.01, 100)
  forecast = make_forecast(plan, :thin, plan.start + 2 * day)
  expect forecast.headroom_km == 0.01
  expect forecast.averages is some(averages) and averages.highest_km.is_near(floor_km, 0.005)
}

type DeepFloor = Int where 135 <= it <= 185
type Breadth = Int where 10 <= it <= 200
type Lead = Int where 0 <= it <= 40

// Tries larger pairs 5 km apart, up to twice the height from reentry to the middle of the band.
fn could_be_saved(
  plan: Mission,
  forecast: Forecast,
  revolution: Revolution,
  flight: Flight,
) -> Bool {
  (band, headroom_km) = (plan.band, forecast.headroom_km)
  (low_km, high_km) = (band.lowered(headroom_km).floor_km, band.ceiling_km - headroom_km)
  if revolution.average_km >= low_km { return false }

  departure = Departure(plan, headroom_km, revolution, flight)
  var extra_km = 0.0
  while extra_km < low_km + high_km - 2.0 * plan.reentry_km {
    pair = departure.pair_to(departure.usual_radius_km() + extra_km)
    if forecast.schedule.can_afford(pair)
        and average_after(flight, pair) is some(km)
        and low_km <= km <= high_km {
      return true
    }

    extra_km += 5.0
  }

  false
}

test "a craft isn't left to come down while a pair that it could pay for would reach the band" (
  floor: DeepFloor,
  width: Breadth,
  lead: Lead,
  inclination: Degrees,
  aim: AimPercent?,
  case: Case,
) {
  var plan = parse(changed(`"fuel_kg": 2`, `"fuel_kg": 30`))
  height_km = F64(floor + lead)
  plan.orbit = Elements {
    perigee_km: height_km,
    apogee_km: height_km,
    inclination_deg: F64(inclination),
  }

  plan.band = band_of(F64(floor), F64(floor + width), aim)
  end = plan.start + 3 * day
  forecast = make_forecast(plan, case, end)
  pairs = forecast.schedule.pairs
  for lap in replay(plan, case, pairs, end) {
    if lap.pair is some(pair) and average_after(lap.ended, pair) is some(km) {
      expect km <= plan.band.ceiling_km
    }

    if forecast.reentry is not none and lap.pairs_before == pairs.size {
      expect not could_be_saved(plan, forecast, lap.revolution, lap.ended)
    }
  }
}

type ThickFloor = Int where 200 <= it <= 290

// A transfer is out by a few percent of its climb, and a higher orbit loses less to the air.
test "a lift passes its aim by little more than the usual pair would fall short of it" (
  floor: ThickFloor,
  width: Breadth,
  rise: Meters,
  ovality: SlightOvalityKm,
  inclination: Degrees,
  case: Case,
) {
  var plan = parse(changed(`"fuel_kg": 2`, `"fuel_kg": 30`))
  (floor_km, aim_km) = (F64(floor), F64(floor) + F64(rise) / 1000.0)
  plan.orbit = Elements {
    perigee_km: floor_km - 10.0,
    apogee_km: floor_km - 10.0 + F64(ovality),
    inclination_deg: F64(inclination),
  }

  plan.band = Band { floor_km, ceiling_km: floor_km + F64(width), aim_km }
  end = plan.start + 2 * day
  for lap in replay(plan, case, make_forecast(plan, case, end).schedule.pairs, end) {
    pair = lap.pair else continue
    average_km = lap.revolution.average_km
    expect average_km < floor_km

    usual = Departure(plan, 0.0, lap.revolution, lap.ended).usual_pair()
    usual_km = average_after(lap.ended, usual) else continue
    short_km = max(aim_km - usual_km, 0.0)
    km = average_after(lap.ended, pair) else plan.reentry_km
    expect km - aim_km <= 2.0 * short_km + 0.1 * (aim_km - average_km)
  }
}

type Magnitude = Int where 0 <= it <= 4
type Digits = Int where 0 <= it <= 999
type Impulse = Int where 40 <= it <= 3000
type Kilometers = Int where 1 <= it <= 200
type Hours = Int where 0 <= it <= 72

// The craft is from 1 kg to 10 t, with anything from a milligram to 1% of that above the reserve.
test "the fuel is never said to run out while it would pay for a climb of 10 m" (
  size: Magnitude,
  spare: Digits,
  scarcity: Magnitude,
  impulse: Impulse,
  width: Kilometers,
  closed: Hours,
  case: Case,
) {
  var plan = parse(short_mission)
  dry_kg = Int(10).pow(size)
  plan.craft = Craft {
    dry_mass_kg: Kg.units(1_000_000 * dry_kg),
    fuel_kg: 0.1 + Kg.units(10 * dry_kg * spare / Int(10).pow(scarcity)),
    reserve_kg: 0.1,
    area_m2: F64(dry_kg) / 50.0,
    specific_impulse_s: F64(impulse),
  }

  plan.band = Band { floor_km: 300.0, ceiling_km: 300.0 + F64(width) }
  plan.forbidden = Periods([Period { from: plan.start, to: plan.start + 3600 * closed }])

  forecast = make_forecast(plan, case, plan.start + 10 * day)
  schedule = forecast.schedule
  expect schedule.left_kg >= 0.1
  expect schedule.pairs.all(pair => pair.first.at > plan.start + 3600 * closed)
  if forecast.shortage is none { return }

  // A small climb takes half its height times the orbit's angular speed, which is greatest lowest
  // down. Rounding each burn up adds under 2 mg.
  lowest_km = (forecast.averages else panic("it went round")).lowest_km
  delta_v_m_s = 5.0 * (398_600.5 / (6378.0 + lowest_km).powi(3)).sqrt()
  mass_kg = F64(dry_kg) + F64(schedule.left_kg)
  expect F64(schedule.usable_kg()) < mass_kg * delta_v_m_s / (9.80665 * F64(impulse)) + 2e-6
}

// No burn is allowed until `to`, so there's no chance to lift ahead.
fn closed_until(source: Str, to: Int) -> Mission {
  Mission { ..parse(source), forbidden: Periods([Period { from: 0, to }]), lifts_ahead: true }
}

test "a wait runs from the lift that's first put off to the next pair, and is listed once" {
  due = life_with([]).schedule.pairs[0].first.at
  plan = closed_until(short_mission, due + each(0, 3600, 2 * day))
  forecast = make_forecast(plan, :normal, due + 5 * day)
  expect forecast.waits == [Wait { from: due, lowest_km: forecast.schedule.pairs[0].average_km }]
  expect make_forecast(Mission { ..plan, lifts_ahead: false }, :normal, due + 5 * day).waits
    .is_empty()
}

test "a wait that no pair ends lasts until reentry or the end of the forecast" {
  due = life_with([]).schedule.pairs[0].first.at
  plan = closed_until(short_mission, forever)
  expect make_forecast(plan, :normal, due).waits.is_empty()

  forecast = make_forecast(plan, :normal, due + each(1, day, 365 * day))
  averages = forecast.averages else panic("it went round")
  expect forecast.waits == [Wait { from: due, lowest_km: averages.lowest_km }]
}

// As the orbit sinks, 10 m gets dearer, until the 272 mg that paid for it at 290 km no longer do.
test "a wait ends with the revolution at which the fuel runs out" {
  source =
    changed(`"fuel_kg": 2`, `"fuel_kg": 1`).replace(`"reserve_kg": 0.5`, `"reserve_kg": 0.999728`)
  plan = closed_until(source, forever)
  forecast = make_forecast(plan, :normal, plan.start + 365 * day)
  shortage = forecast.shortage else panic("the fuel should run out")
  [wait] = forecast.waits else panic("there should be one wait")
  expect wait.from < shortage.at and forecast.reentry is not none
  expect wait.lowest_km == forecast.averages?.lowest_km
}
