// A mission that the tests share. It's low and draggy, so that its whole life takes a few weeks.

pub const short_mission = """
  \{
    "start": "2027-03-01T00:00:00Z",
    "orbit": \{"perigee_km": 295, "apogee_km": 305, "inclination_deg": 51.6},
    "craft": \{
      "dry_mass_kg": 100, "fuel_kg": 2, "reserve_kg": 0.5,
      "area_m2": 2, "specific_impulse_s": 220
    },
    "band": \{"floor_km": 290, "ceiling_km": 310},
    "air": [
      \{"height_km": 100, "kg_per_m3": 5.3e-7},
      \{"height_km": 150, "kg_per_m3": 2.1e-9},
      \{"height_km": 200, "kg_per_m3": 2.8e-10},
      \{"height_km": 300, "kg_per_m3": 2.4e-11},
      \{"height_km": 400, "kg_per_m3": 3.7e-12}
    ]
  }
  """

// Returns the sample with one piece of its text replaced.
pub fn changed(from: Str, to: Str) -> Text {
  require short_mission.count(from) == 1

  short_mission.replace(from, to)
}

// Returns the sample with more members, such as `"reentry_km": 150`.
pub fn extended(members: Str) -> Text { changed(`"air":`, members + `, "air":`) }
