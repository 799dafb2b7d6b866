import math { pi }

// Energy per kg, from the textbook's potential for a planet with a bulge.
fn energy(state: State) -> F64 {
  distance = state.position.length()
  legendre = (3.0 * (state.position.z / distance).powi(2) - 1.0) / 2.0
  bulge = earth.j2 * (earth.radius_km / distance).powi(2) * legendre
  state.velocity.length_squared() / 2.0 - earth.gravity_parameter / distance * (1.0 - bulge)
}

fn node_degrees(state: State) -> F64 {
  pole = state.position.cross(state.velocity)
  pole.x.atan2(-pole.y) * 180.0 / pi
}

fn after_days(elements: Elements, days: Int) -> State {
  var state = elements.state()
  for _ in 0..days * 24 * 60 { state.coast(60.0) }
  state
}

// Curtis, Orbital Mechanics for Engineering Students, gives the formulas that are undone here.
test "the elements can be read back from the position and velocity" {
  state = Elements {
    perigee_km: 300.0,
    apogee_km: 900.0,
    inclination_deg: 98.0,
    ascending_node_deg: 40.0,
    argument_of_perigee_deg: 60.0,
    true_anomaly_deg: 30.0,
  }.state()

  pole = state.position.cross(state.velocity)
  distance = state.position.length()
  to_perigee = state.velocity.cross(pole) / earth.gravity_parameter - state.position / distance
  eccentricity = to_perigee.length()
  axis = 1.0 / (2.0 / distance - state.velocity.length_squared() / earth.gravity_parameter)
  to_node = vec3(-pole.y, pole.x, 0.0)

  expect (axis * (1.0 - eccentricity) - earth.radius_km).is_near(300.0, 1e-6)
  expect (axis * (1.0 + eccentricity) - earth.radius_km).is_near(900.0, 1e-6)
  expect degrees_between(pole, vec3(0.0, 0.0, 1.0)).is_near(98.0, 1e-6)
  expect node_degrees(state).is_near(40.0, 1e-6)
  expect degrees_between(to_node, to_perigee).is_near(60.0, 1e-6) and to_perigee.z > 0.0
  expect degrees_between(to_perigee, state.position).is_near(30.0, 1e-6)
  expect state.position.dot(state.velocity) > 0.0
}

fn degrees_between(a: Vector, b: Vector) -> F64 { a.cross(b).length().atan2(a.dot(b)).to_degrees() }

test "the bulge turns a sun-synchronous orbit by 0.9856 degrees a day" {
  elements = Elements { perigee_km: 709.0, apogee_km: 709.0, inclination_deg: 98.19 }
  expect (node_degrees(after_days(elements, 20)) / 20.0).is_near(0.9856, 0.005)
}

test "two months of coasting change the energy by less than a meter of altitude would" {
  elements = Elements {
    perigee_km: 300.0,
    apogee_km: each(300.0, 2000.0),
    inclination_deg: each(0.0, 51.6, 98.0),
  }

  lost = energy(elements.state()) - energy(after_days(elements, 60))
  energy_per_km = 0.004
  expect (lost / energy_per_km).abs() < 0.001
}
