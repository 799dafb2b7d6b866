// A mission that the tests share. It's low and draggy, so that its whole life takes a few weeks.

pub const day = 24 * 3600
pub const forever = 1 << 40  // as the end of a forbidden period

pub const short_mission = """
  \{
    "start": "2027-03-01T00:00:00Z",
    "orbit": \{"perigee_km": 295, "apogee_km": 305, "inclination_deg": 51.6},
    "craft": \{
      "dry_mass_kg": 100, "fuel_kg": 2, "reserve_kg": 0.5,
      "area_m2": 2, "specific_impulse_s": 220
    },
    "band": \{"floor_km": 290, "ceiling_km": 310},
    "air": [
      \{"height_km": 100, "kg_per_m3": 5.3e-7},
      \{"height_km": 150, "kg_per_m3": 2.1e-9},
      \{"height_km": 200, "kg_per_m3": 2.8e-10},
      \{"height_km": 300, "kg_per_m3": 2.4e-11},
      \{"height_km": 400, "kg_per_m3": 3.7e-12}
    ]
  }
  """

// Returns the sample with one piece of its text replaced.
pub fn changed(from: Str, to: Str) -> Text {
  require short_mission.count(from) == 1

  short_mission.replace(from, to)
}

// Returns the sample with more members, such as `"reentry_km": 150`.
pub fn extended(members: Str) -> Text { changed(`"air":`, members + `, "air":`) }

// An orbit of 500 by 1,900 km, in air so thin that its average drifts up faster than it sinks.
pub fn oval_mission(inclination_deg: F64, floor_km: F64, ceiling_km: F64) -> Text {
  """
    \{
      "start": "2027-03-01T00:00:00Z",
      "orbit": \{"perigee_km": 500, "apogee_km": 1900, "inclination_deg": {inclination_deg}},
      "craft": \{
        "dry_mass_kg": 150, "fuel_kg": 4, "reserve_kg": 1,
        "area_m2": 1.5, "specific_impulse_s": 220
      },
      "band": \{"floor_km": {floor_km}, "ceiling_km": {ceiling_km}},
      "air": [
        \{"height_km": 120, "kg_per_m3": 2.4e-8},
        \{"height_km": 500, "kg_per_m3": 7e-13},
        \{"height_km": 800, "kg_per_m3": 1.2e-14},
        \{"height_km": 2000, "kg_per_m3": 1e-17}
      ]
    }
    """
}
