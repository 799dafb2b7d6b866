import ./air { Air, Row }
import ./flight { Conditions }
import ./orbit { Elements, LowAltitude }
import ./ranges { Degrees }

const probe = Craft {
  dry_mass_kg: 500,
  fuel_kg: 500,
  reserve_kg: 0,
  area_m2: 1.0,
  specific_impulse_s: 300.0,
}

fn any_air() -> Air {
  Air([Row { height_km: 0.0, kg_per_m3: 1.0 }, Row { height_km: 100.0, kg_per_m3: 1e-7 }])
}

fn without_drag(elements: Elements, air: Air) -> Flight {
  conditions = Conditions { air, density_factor: 1.0, drag_area_m2: 0.0, reentry_km: 0.0 }
  Flight { conditions, state: elements.state(), mass_kg: 1000, now: 0 }
}

// Returns a revolution of a circle over the equator, which the bulge makes a little faster.
fn circling_at(km: LowAltitude) -> Revolution {
  air = any_air()
  var flight = without_drag(Elements { perigee_km: km, apogee_km: km, inclination_deg: 0.0 }, air)
  bulge = 1.5 * earth.j2 * (earth.radius_km / (earth.radius_km + km)).powi(2)
  flight.state.velocity *= (1.0 + bulge).sqrt()
  flight.fly_revolution()
}

fn probe_after(
  revolution: Revolution,
  band: Band,
  at: Int = 0,
  headroom_km: F64 = 0.0,
) -> Departure {
  Departure { revolution, at, band: band.lowered(headroom_km), craft: probe, mass_kg: 1000 }
}

fn due_pair(departure: Departure) -> Pair {
  expect departure.is_due()
  departure.usual_pair()
}

test "a lift from 400 to 490 km matches the textbook's formulas" {
  band = Band { floor_km: 450.0, ceiling_km: 500.0 }
  pair = due_pair(probe_after(circling_at(400.0), band, at: 7))
  expect pair.first.at == 7 and pair.second.at == 7 + 2805
  expect pair.first.delta_v_m_s.is_near(25.2463, 0.001)
  expect pair.second.delta_v_m_s.is_near(25.1632, 0.001)
  expect F64(pair.first.fuel_kg).is_near(8.5446, 0.001)
  expect F64(pair.second.fuel_kg).is_near(8.4439, 0.001)
}

test "an average that's exactly on the floor needs no lift" {
  revolution = circling_at(400.0)
  band = Band { floor_km: revolution.average_km, ceiling_km: 500.0 }
  expect not probe_after(revolution, band).is_due()
}

test "an average that's under the aim, but not the floor, needs no lift" {
  revolution = circling_at(400.0)
  band = Band { floor_km: revolution.average_km, ceiling_km: 500.0, aim_km: each(400.5, 500.0) }
  expect not probe_after(revolution, band).is_due()
}

test "a lift to an aim that's a hair above the average never brakes" {
  revolution = circling_at(400.0)
  hair_km = each(1e-13, 1e-12, 1e-9, 1e-3)
  floor_km = revolution.average_km + hair_km
  band = Band { floor_km, ceiling_km: 500.0, aim_km: floor_km + hair_km }
  pair = due_pair(probe_after(revolution, band))
  expect pair.first.delta_v_m_s >= 0.0 and pair.second.delta_v_m_s >= 0.0
}

test "headroom lowers a lift's aim, and beyond half the band's width puts the lift off" {
  revolution = circling_at(400.0)
  band = Band { floor_km: 401.0, ceiling_km: 411.0 }
  expect [0.0, 5.0, 5.5, 7.0].map(km => band.lowered(km).floor_km) == [401.0, 401.0, 400.5, 399.0]
  expect not probe_after(revolution, band, headroom_km: 7.0).is_due()
  expect due_pair(probe_after(revolution, band, headroom_km: 5.5))
    == due_pair(probe_after(revolution, Band { ..band, ceiling_km: 405.5 }))
}

test "headroom only lowers an aim that's above the lowered ceiling" {
  revolution = circling_at(400.0)
  band = Band { floor_km: 405.0, ceiling_km: 415.0, aim_km: 412.0 }
  (headroom_km, aim_km) = each((1.0, 412.0), (3.0, 412.0), (4.0, 411.0), (8.0, 407.0))
  expect due_pair(probe_after(revolution, band, headroom_km: headroom_km))
    == due_pair(probe_after(revolution, Band { ..band, aim_km }))
}

type Perigee = Int where 150 <= it <= 2000
type Rise = Int where 1 <= it <= 1850

test "a lift ends just under the ceiling, from any orbit and any point on it" (
  one_end: Perigee,
  other_end: Perigee,
  inclination: Degrees,
  half_argument: Degrees,
  wait_seconds: u16,
  rise_km: Rise,
) {
  air = any_air()
  elements = Elements {
    perigee_km: F64(min(one_end, other_end)),
    apogee_km: F64(max(one_end, other_end)),
    inclination_deg: F64(inclination),
    argument_of_perigee_deg: F64(2 * half_argument),
  }

  var flight = without_drag(elements, air)
  before = flight.fly_revolution()
  ceiling_km = min(before.average_km + F64(rise_km), 2000.0)
  room_km = ceiling_km - before.average_km
  if room_km < 1.0 { return }

  band = Band { floor_km: ceiling_km - 0.5, ceiling_km }
  pair = due_pair(probe_after(before, band, at: flight.now + wait_seconds))
  flight.fly_pair(pair)
  expect flight.now == pair.second.at and flight.mass_kg == 1000 - pair.fuel_kg()

  after_km = flight.fly_revolution().average_km
  expect ceiling_km - 0.2 * room_km < after_km <= ceiling_km
}

test "a lift doesn't overshoot from an oval orbit with a kilometer of room" {
  air = any_air()
  elements = Elements { perigee_km: 150.0, apogee_km: each(237.0, 1500.0), inclination_deg: 0.0 }
  var flight = without_drag(elements, air)
  before = flight.fly_revolution()
  band = Band { floor_km: before.average_km + 0.5, ceiling_km: before.average_km + 1.0 }
  flight.fly_pair(due_pair(probe_after(before, band, at: flight.now)))
  expect band.floor_km < flight.fly_revolution().average_km <= band.ceiling_km
}

test "a hopeless engine would need the craft's whole mass, and no more" (milligrams: u32) {
  mass_kg = Kg.units(milligrams + Int(1))
  hopeless = Craft { ..probe, specific_impulse_s: 1e-9 }
  band = Band { floor_km: 450.0, ceiling_km: 500.0 }
  pair = due_pair(Departure { ..probe_after(circling_at(400.0), band), craft: hopeless, mass_kg })
  expect pair.fuel_kg() == mass_kg
}

type Magnitude = Int where 0 <= it <= 8
type Impulse = Int where 10 <= it <= 5000
type Share = Int where 0 <= it <= 999

// Hohmann's closed forms, and the rocket equation with each burn rounded up.
fn textbook_kg(craft: Craft, mass_kg: Kg, average_km: F64, climb_km: F64) -> Kg {
  (low, high) = (6378.137 + average_km, 6378.137 + average_km + climb_km)
  leaving = (398_600.4418 / low).sqrt() * ((2.0 * high / (low + high)).sqrt() - 1.0)
  arriving = (398_600.4418 / high).sqrt() * (1.0 - (2.0 * low / (low + high)).sqrt())
  var left_kg = mass_kg
  for km_per_s in [leaving, arriving] {
    share = 1.0 - (-km_per_s / (0.00980665 * craft.specific_impulse_s)).exp()
    left_kg -= Kg.from_float(F64(left_kg) * share, :up) else panic("it's a share of the mass")
  }

  mass_kg - left_kg
}

test "a last pair is paid for, and one that's a millimeter higher wouldn't be" (
  height_km: Perigee,
  rise_km: Rise,
  size: Magnitude,
  impulse: Impulse,
  thousandths: Share,
) {
  revolution = circling_at(F64(height_km - 1))
  average_km = revolution.average_km
  band = Band { floor_km: F64(height_km) - 0.5, ceiling_km: F64(min(height_km + rise_km, 2000)) }
  craft = Craft { ..probe, specific_impulse_s: F64(impulse) }
  mass_kg = Kg.units(1_000_000 * Int(10).pow(size))
  var departure = Departure { ..probe_after(revolution, band, at: 7), craft, mass_kg }
  usable_kg = Kg.units(due_pair(departure).fuel_kg().units * thousandths / 1000)
  departure.craft = Craft { ..craft, dry_mass_kg: mass_kg - usable_kg }
  last = departure.last_pair() else {
    expect textbook_kg(craft, mass_kg, average_km, 0.010001) > usable_kg
    return
  }

  // The first burn says how high the transfer goes.
  low = 6378.137 + average_km
  boost = (1.0 + last.first.delta_v_m_s / (1000.0 * (398_600.4418 / low).sqrt())).powi(2)
  climb_km = low * boost / (2.0 - boost) - low
  expect last.first.at == 7 and last.fuel_kg() <= usable_kg and climb_km > 0.009999
  expect textbook_kg(craft, mass_kg, average_km, climb_km - 1e-6) <= last.fuel_kg()
  expect textbook_kg(craft, mass_kg, average_km, climb_km + 1e-6) > usable_kg
}
