// The ranges of generated inputs that several files of tests share.
import ./band { Band }

pub type Degrees = Int where 0 <= it <= 180
pub type OvalityKm = Int where 0 <= it <= 1000  // of the apogee over the perigee
pub type SlightOvalityKm = Int where 0 <= it <= 40
pub type HighPerigee = Int where 350 <= it <= 1000
pub type Minutes = Int where 0 <= it <= 360
pub type AimPercent = Int where 1 <= it <= 100  // of the way up from the floor to the ceiling

// The aim is worked out from the ceiling, so that rounding can't put it above that.
pub fn band_of(floor_km: F64, ceiling_km: F64, aim: AimPercent?) -> Band {
  aim_km = aim.map(percent => ceiling_km - (ceiling_km - floor_km) * F64(100 - percent) / 100.0)
  Band { floor_km, ceiling_km, aim_km }
}
