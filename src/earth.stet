// The Earth's shape and pull, from WGS 84.
//
// Positions are in km from the Earth's center, on axes that don't turn with it, and z points north.
import vectors { vec3 }

pub type Vector = vectors.Vec3<F64>

pub const radius_km = 6378.137              // at the equator
pub const gravity_parameter = 398_600.4418  // km³/s²
pub const j2 = 1.08262668e-3                // how much the bulge adds to gravity
pub const spin = 7.292115e-5                // radians a second
const flattening = 1.0 / 298.257223563

// Returns the acceleration of gravity in km/s², including the pull of the bulge.
pub fn gravity(position: Vector) -> Vector {
  inverse_square = 1.0 / position.length_squared()
  central = -gravity_parameter * inverse_square * inverse_square.sqrt()
  bulge = 1.5 * j2 * radius_km * radius_km * inverse_square
  latitude_term = 5.0 * position.z * position.z * inverse_square
  across = central * (1.0 + bulge * (1.0 - latitude_term))
  northward = central * (1.0 + bulge * (3.0 - latitude_term))
  vec3(position.x * across, position.y * across, position.z * northward)
}

// Returns the height above the flattened Earth, whose poles are 21 km lower than its equator. This
// is first order in the flattening, which is good to about 30 m.
pub fn altitude_km(position: Vector) -> F64 {
  distance = position.length()
  latitude_sine = position.z / distance
  distance - radius_km * (1.0 - flattening * latitude_sine * latitude_sine)
}

// Returns the velocity of the air, which turns with the Earth, in km/s.
pub fn wind(position: Vector) -> Vector { vec3(-spin * position.y, spin * position.x, 0.0) }

test "altitude is measured from the flattened Earth" {
  expect altitude_km(vec3(0.0, 6778.137, 0.0)).is_near(400.0, 1e-6)
  expect altitude_km(vec3(0.0, 0.0, -6756.752)).is_near(400.0, 1e-3)

  // This is 400 km above the WGS 84 ellipsoid, at latitude 45°.
  expect altitude_km(vec3(4800.4336, 0.0, 4770.1911)).is_near(400.0, 0.03)
}
