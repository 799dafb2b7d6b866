// Where the average altitude is to be held, and how headroom lowers that.
import ./orbit { LowAltitude }

pub data Band { floor_km: LowAltitude, ceiling_km: LowAltitude, aim_km: LowAltitude? = none }
  where floor_km < ceiling_km, "floor_km must be below ceiling_km",
    if aim_km is some(km) { floor_km < km <= ceiling_km } else { true },
    "aim_km must be above floor_km, and at most ceiling_km"

// The band that lifts go by. With no headroom, it's the mission's own.
pub data LoweredBand { floor_km: F64, ceiling_km: F64, aim_km: F64? }

// Takes the headroom off the ceiling. An aim gives way only as far as that ceiling, and the floor
// only if a lift would have less than half the band's width to climb.
pub fn Band.lowered(self, headroom_km: F64) -> LoweredBand {
  claim result.floor_km <= @floor_km
  claim if headroom_km <= (@ceiling_km - @floor_km) / 2.0 { result.floor_km == @floor_km }

  half_width_km = (@ceiling_km - @floor_km) / 2.0
  floor_km = if headroom_km > half_width_km {
    @floor_km - (headroom_km - half_width_km)
  } else {
    @floor_km
  }

  ceiling_km = @ceiling_km - headroom_km
  LoweredBand { floor_km, ceiling_km, aim_km: @aim_km.map(km => min(km, ceiling_km)) }
}

const least_headroom_km = 0.01  // the finest altitude that the report shows

// Returns the headroom to try next, if `headroom_km` wasn't enough.
pub fn Band.more_headroom(self, headroom_km: F64) -> F64 {
  max(2.0 * headroom_km, max((@ceiling_km - @floor_km) / 10.0, least_headroom_km))
}

pub fn LoweredBand.middle_km(self) -> F64 { (@floor_km + @ceiling_km) / 2.0 }

// How much of the way to the ceiling a lift goes if the band has no aim. The transfer is worked out
// for circles, so on a real orbit it's out by up to a few percent, and the rest is room for that.
const reach = 0.9

pub fn LoweredBand.usual_climb_km(self, average_km: F64) -> F64 {
  if @aim_km is some(km) { km - average_km } else { reach * (@ceiling_km - average_km) }
}

test "headroom begins at a tenth of the band or 10 m, and then doubles" {
  wide = Band { floor_km: 400.0, ceiling_km: 420.0 }
  expect wide.more_headroom(0.0) == 2.0 and wide.more_headroom(2.0) == 4.0
  expect Band { ..wide, ceiling_km: 400.02 }.more_headroom(0.0) == 0.01
}
