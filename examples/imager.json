{
  "start": "2027-03-01T00:00:00Z",
  "orbit": {"perigee_km": 400, "apogee_km": 410, "inclination_deg": 51.6},
  "craft": {
    "dry_mass_kg": 150,
    "fuel_kg": 4,
    "reserve_kg": 1,
    "area_m2": 1.5,
    "specific_impulse_s": 220
  },
  "band": {"floor_km": 390, "ceiling_km": 410},
  "forbidden": [
    {"from": "2027-04-10T00:00:00Z", "to": "2027-04-20T00:00:00Z"}
  ],
  "air": [
    {"height_km": 120, "kg_per_m3": 2.438e-8},
    {"height_km": 150, "kg_per_m3": 2.070e-9},
    {"height_km": 200, "kg_per_m3": 2.789e-10},
    {"height_km": 250, "kg_per_m3": 7.248e-11},
    {"height_km": 300, "kg_per_m3": 2.418e-11},
    {"height_km": 350, "kg_per_m3": 9.518e-12},
    {"height_km": 400, "kg_per_m3": 3.725e-12},
    {"height_km": 500, "kg_per_m3": 6.967e-13},
    {"height_km": 600, "kg_per_m3": 1.454e-13},
    {"height_km": 800, "kg_per_m3": 1.170e-14},
    {"height_km": 1000, "kg_per_m3": 3.019e-15}
  ]
}
