import math { tau }
import ./air { Row }
import ./orbit { Elements }

fn even_air() -> Air {
  Air.new([Row { height_km: 0.0, kg_per_m3: 1e-11 }, Row { height_km: 2000.0, kg_per_m3: 1e-11 }])
}

// Density falls by a factor of 10 every 100 km.
fn thinning_air() -> Air {
  Air.new([Row { height_km: 100.0, kg_per_m3: 1e-8 }, Row { height_km: 500.0, kg_per_m3: 1e-12 }])
}

fn launch(elements: Elements, air: Air, drag_area_m2: F64) -> Flight {
  conditions = Conditions { air, density_factor: 1.0, drag_area_m2, reentry_km: 100.0 }
  Flight { conditions, state: elements.state(), mass_kg: 100, now: 0 }
}

fn reentry_time(take flight: Flight) -> Int {
  loop {
    _ = flight.fly_revolution() catch e { return e.at }
  }
}

test "with no drag, the average holds still while the altitude swings" {
  air = even_air()
  elements = Elements {
    perigee_km: 400.0,
    apogee_km: each(400.0, 440.0, 600.0),
    inclination_deg: each(0.0, 51.6, 90.0, 180.0),
  }

  var flight = launch(elements, air, 0.0)
  first = flight.fly_revolution().average_km
  for _ in 0..500 {
    expect flight.fly_revolution().average_km.is_near(first, 0.03)
  }
}

// Over the equator, the bulge's extra pull needs a little more speed for a true circle.
test "a circle's average is its altitude, and a revolution takes one period" {
  air = even_air()
  var flight =
    launch(Elements { perigee_km: 400.0, apogee_km: 400.0, inclination_deg: 0.0 }, air, 0.0)
  flight.state.velocity *= (1.0 + 1.5 * earth.j2 * (6378.137 / 6778.137).powi(2)).sqrt()
  expect flight.fly_revolution().average_km.is_near(400.0, 0.001)
  expect 5557 <= flight.now < 5557 + step_seconds
}

// King-Hele: da/dt = -ρ (Cd A / m) √(μ a) (1 - r ω cos i / v)², where the last factor is the
// wind's.
test "a circular orbit sinks at the textbook's rate, whichever way the wind blows" {
  air = even_air()
  inclination_deg = each(0.0, 90.0, 180.0)
  var flight = launch(Elements { perigee_km: 400.0, apogee_km: 400.0, inclination_deg }, air, 2.0)
  first = flight.fly_revolution().average_km
  started = flight.now
  for _ in 0..99 { _ = flight.fly_revolution() }
  last = flight.fly_revolution().average_km

  axis = earth.radius_km + (first + last) / 2.0
  tailwind = axis * earth.spin * inclination_deg.to_radians().cos() / (398_600.0 / axis).sqrt()
  expected = 1000.0 * 1e-11 * 2.0 / 100.0 * (398_600.0 * axis).sqrt() * (1.0 - tailwind).powi(2)
  expect ((first - last) / F64(flight.now - started) / expected).is_near(1.0, 0.01)
}

// A plain model: Runge-Kutta on the whole acceleration, in short steps. It shares only the Earth's
// gravity and shape with the code.
fn plain_reentry_time(elements: Elements, drag_area_m2: F64) -> Int {
  var state = elements.state(), now = 0
  while earth.altitude_km(state.position) > 100.0 {
    a = plain_rate(state, drag_area_m2)
    b = plain_rate(moved(state, a, 2.5), drag_area_m2)
    c = plain_rate(moved(state, b, 2.5), drag_area_m2)
    d = plain_rate(moved(state, c, 5.0), drag_area_m2)
    for (rate, weight) in [(a, 1.0), (b, 2.0), (c, 2.0), (d, 1.0)] {
      state = moved(state, rate, 5.0 * weight / 6.0)
    }

    now += 5
  }

  now
}

fn plain_rate(state: State, drag_area_m2: F64) -> State {
  density = 1e-8 * F64(10).pow((100.0 - earth.altitude_km(state.position)) / 100.0)
  axis = earth.Vector { x: 0.0, y: 0.0, z: tau / 86_164.1 }
  m_per_s = (state.velocity - axis.cross(state.position)) * 1000.0
  newtons = m_per_s * (-0.5 * density * drag_area_m2 * m_per_s.length())
  State { position: state.velocity, velocity: earth.gravity(state.position) + newtons / 100_000.0 }
}

fn moved(state: State, rate: State, seconds: F64) -> State {
  State {
    position: state.position + rate.position * seconds,
    velocity: state.velocity + rate.velocity * seconds,
  }
}

test "reentry comes when a plain integrator says" {
  air = thinning_air()
  elements = Elements {
    perigee_km: 250.0,
    apogee_km: each(250.0, 500.0),
    inclination_deg: each(28.5, 98.0),
  }

  expected = plain_reentry_time(elements, 2.0)
  expect expected > 24 * 3600
  expect (reentry_time(launch(elements, air, 2.0)) - expected).abs() <= 2 * step_seconds
}

test "a craft that the air stops at once falls" {
  air = thinning_air()
  elements = Elements { perigee_km: 400.0, apogee_km: 400.0, inclination_deg: each(0.0, 180.0) }
  expect reentry_time(launch(elements, air, 1e15)) < 3600
}
