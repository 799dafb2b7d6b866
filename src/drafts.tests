// Generated missions, and the files that a planner would write for them. Each lasts up to three
// days, in air that's thick enough for lifts, shortages and reentries all to be common.
import time
import ./craft { Kg }
import ./ranges { AimPercent, Degrees, SlightOvalityKm }

pub const until = "2027-03-04"
const midnight = 1_803_859_200  // as 2027-03-01 begins
pub const end = midnight + 3 * 24 * 3600
pub const air_rows = [(400.0, 3.7e-12), (100.0, 5.3e-7), (200.0, 2.8e-10), (300.0, 2.4e-11)]

pub type Zone = Int where -48 <= it <= 56  // quarters of an hour ahead of UTC
pub type Floor = Int where 220 <= it <= 320
pub type Width = Int where 1 <= it <= 20
pub type Lead = Int where -20 <= it <= 10
pub type DryKg = Int where 40 <= it <= 150
pub type Grams = Int where 0 <= it <= 6000
pub type Impulse = Int where 40 <= it <= 320

// In milliseconds since the start of 1970.
pub data Closure { from_ms: Int, to_ms: Int, zone: Zone }

pub data Draft {
  start_ms: u16,  // after midnight
  zone: Zone,
  floor_km: Floor,
  width_km: Width,
  aim_percent: AimPercent? = none,
  lead_km: Lead,  // of the perigee over the floor
  ovality_km: SlightOvalityKm,
  inclination_deg: Degrees,
  anomaly_deg: Degrees,
  dry_kg: DryKg,
  usable_grams: Grams,
  reserve_grams: Grams,
  impulse_s: Impulse,
}

pub fn Draft.start(self) -> Int { midnight + Int(@start_ms) / 1000 }
pub fn Draft.perigee_km(self) -> Int { @floor_km + @lead_km }
pub fn Draft.apogee_km(self) -> Int { @perigee_km() + @ovality_km }
pub fn Draft.ceiling_km(self) -> Int { @floor_km + @width_km }

pub fn Draft.aim_km(self) -> F64? { F64(100 * @floor_km + @width_km * try @aim_percent) / 100.0 }

pub fn Draft.reserve_kg(self) -> Kg { Kg.units(1000 * @reserve_grams) }
pub fn Draft.fuel_kg(self) -> Kg { Kg.units(1000 * (@reserve_grams + @usable_grams)) }

pub fn Draft.file(self, closures: [Closure]) -> Text {
  periods = closures.map(closure => {
    (from, to) = (stamp(closure.from_ms, closure.zone), stamp(closure.to_ms, @zone))
    "\{\"from\": \"{from}\", \"to\": \"{to}\"}"
  })

  rows = air_rows.map(((km, density)) => "\{\"height_km\": {km}, \"kg_per_m3\": {density}}")
  aim = if @aim_km() is some(km) { ", \"aim_km\": {km}" } else { "" }
  """
    \{
      "start": "{stamp(1000 * midnight + Int(@start_ms), @zone)}",
      "orbit": \{
        "perigee_km": {@perigee_km()}, "apogee_km": {@apogee_km()},
        "inclination_deg": {@inclination_deg}, "true_anomaly_deg": {@anomaly_deg},
        "ascending_node_deg": 40, "argument_of_perigee_deg": 70
      },
      "craft": \{
        "dry_mass_kg": {@dry_kg}, "fuel_kg": {@fuel_kg()}, "reserve_kg": {@reserve_kg()},
        "area_m2": 1.5, "drag_coefficient": 2, "specific_impulse_s": {@impulse_s}
      },
      "band": \{"floor_km": {@floor_km}, "ceiling_km": {@ceiling_km()}{aim}},
      "forbidden": [{periods.join(", ")}],
      "air": [{rows.join(", ")}],
      "density_factors": \{"thin": 0.25, "dense": 3},
      "reentry_km": 130
    }
    """
}

// Writes a time as a clock in that zone shows it, such as 2027-03-01T05:45:09.250+05:45.
fn stamp(ms: Int, zone: Zone) -> Text {
  clock = time.format(Moment.from_seconds(ms / 1000 + 900 * zone))
  sign = if zone < 0 { "-" } else { "+" }
  offset = "{sign}{(zone.abs() / 4).zero_pad(2)}:{(zone.abs() % 4 * 15).zero_pad(2)}"
  "{clock.first_bytes(19)}.{(ms % 1000).zero_pad(3)}{offset}"
}
