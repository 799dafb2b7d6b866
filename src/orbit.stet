// A craft's position and velocity, and how gravity alone moves them.
import math { tau }
import vectors { vec3 }
import ./earth { Vector }

// A low orbit is one that stays under 2,000 km.
pub type LowAltitude = F64 where 0.0 <= it <= 2000.0, "must be 0 to 2000"
pub type Inclination = F64 where 0.0 <= it <= 180.0, "must be 0 to 180"
pub type Angle = F64 where -360.0 <= it <= 360.0, "must be -360 to 360"

// The ellipse that the craft is on at one instant (its osculating elements). As is usual, the
// perigee and the apogee are counted from the equator's radius.
pub data Elements {
  perigee_km: LowAltitude,
  apogee_km: LowAltitude,
  inclination_deg: Inclination,
  ascending_node_deg: Angle = 0.0,
  argument_of_perigee_deg: Angle = 0.0,
  true_anomaly_deg: Angle = 0.0,
} where perigee_km <= apogee_km, "perigee_km is above apogee_km"

// In km and km/s.
pub data State { position: Vector, velocity: Vector }

pub fn Elements.state(self) -> State {
  nearest = earth.radius_km + @perigee_km
  farthest = earth.radius_km + @apogee_km
  eccentricity = (farthest - nearest) / (farthest + nearest)
  semi_latus_rectum = nearest * (1.0 + eccentricity)

  // Two directions in the orbit's plane: to the ascending node, and a quarter turn past it.
  node = @ascending_node_deg.to_radians()
  tilt = @inclination_deg.to_radians()
  to_node = vec3(node.cos(), node.sin(), 0.0)
  past_node = vec3(-node.sin() * tilt.cos(), node.cos() * tilt.cos(), tilt.sin())

  anomaly = @true_anomaly_deg.to_radians()
  from_node = @argument_of_perigee_deg.to_radians() + anomaly
  up = to_node * from_node.cos() + past_node * from_node.sin()
  forward = past_node * from_node.cos() - to_node * from_node.sin()

  closeness = 1.0 + eccentricity * anomaly.cos()
  speed_scale = (earth.gravity_parameter / semi_latus_rectum).sqrt()
  State {
    position: up * (semi_latus_rectum / closeness),
    velocity: (up * (eccentricity * anomaly.sin()) + forward * closeness) * speed_scale,
  }
}

// Returns the angle that the craft sweeps from one perigee to the next. The bulge moves the
// perigee, so that's not quite a full turn. An average over exactly one turn would keep about a
// thousandth of the altitude's swing, which is enough to matter in a narrow band.
pub fn State.revolution_angle(self) -> F64 {
  momentum = @position.cross(@velocity)
  tilt_cosine_squared = momentum.z * momentum.z / momentum.length_squared()

  // A craft that the air has nearly stopped is in no orbit, and the formula would blow up.
  semi_latus_rectum = max(momentum.length_squared() / earth.gravity_parameter, earth.radius_km)
  bulge = 0.75 * earth.j2 * (earth.radius_km / semi_latus_rectum).powi(2)
  tau * (1.0 + bulge * (3.0 * tilt_cosine_squared - 1.0))
}

// Leapfrog steps of these relative lengths make one step of the sixth order (Yoshida, 1990).
const leapfrog_shares = [
  0.784513610477560,
  0.235573213359357,
  -1.17767998417887,
  1.315186320683906,
  -1.17767998417887,
  0.235573213359357,
  0.784513610477560,
]

// Takes one step, of up to about a minute, under gravity alone.
//
// The method is symplectic, so its error in energy doesn't build up. A Runge-Kutta method would
// lose a little on every step, which over years looks just like drag.
pub fn State.coast(edit self, seconds: F64) {
  for share in leapfrog_shares {
    span = share * seconds
    @position += @velocity * (span / 2.0)
    @velocity += earth.gravity(@position) * span
    @position += @velocity * (span / 2.0)
  }
}
