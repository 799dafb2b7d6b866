// Whole reports of missions that lift ahead.
import server/scenarios
import ./mission_files { Band, Craft, MissionFile, Orbit, Period, Row, example_air, printing }

test "an early pair is flown even if it won't hold the band to the period's end" with scenarios {
  mission = MissionFile {
    orbit: Orbit { perigee_km: 300.0, apogee_km: 310.0, inclination_deg: 51.6 },
    band: Band { floor_km: 290.0, ceiling_km: 320.0 },
    craft: Craft { fuel_kg: 20, reserve_kg: 1 },
    forbidden: [Period { from: "2027-03-10T00:00:00Z", to: "2027-03-23T00:00:00Z" }],
  }

  expect mission.run("--until 2027-03-25 --lift-ahead") == printing("ahead_long_closure.txt")
}

test "a gap of four hours between periods has a chance, and half an hour has none" with scenarios {
  mission = MissionFile {
    orbit: Orbit { perigee_km: 400.0, apogee_km: 410.0, inclination_deg: 51.6 },
    band: Band { floor_km: 390.0, ceiling_km: 410.0 },
    craft: Craft { fuel_kg: 4, reserve_kg: 1 },
    forbidden: [
      Period { from: "2027-03-01T00:00:00Z", to: "2027-03-15T00:00:00Z" },
      Period { from: "2027-03-15T00:30:00Z", to: "2027-04-05T00:00:00Z" },
      Period { from: "2027-04-05T04:00:00Z", to: "2027-04-25T00:00:00Z" },
    ],
  }

  expect mission.run("--until 2027-04-27 --lift-ahead") == printing("ahead_gaps.txt")
}

test "an early pair may spend the last of the fuel, which runs out later" with scenarios {
  mission = MissionFile {
    orbit: Orbit { perigee_km: 400.0, apogee_km: 410.0, inclination_deg: 51.6 },
    band: Band { floor_km: 390.0, ceiling_km: 410.0 },
    craft: Craft { fuel_kg: 1.2, reserve_kg: 1 },
    forbidden: [Period { from: "2027-03-15T00:00:00Z", to: "2027-04-20T00:00:00Z" }],
  }

  expect mission.run("--until 2027-05-01 --lift-ahead") == printing("ahead_last_pair.txt")
}

test "the look ahead goes past --until, but not past a year" with scenarios {
  mission = MissionFile {
    orbit: Orbit { perigee_km: 520.0, apogee_km: 530.0, inclination_deg: 51.6 },
    band: Band { floor_km: 510.0, ceiling_km: 535.0 },
    craft: Craft { fuel_kg: 4, reserve_kg: 1 },
    forbidden: [Period { from: "2027-03-10T00:00:00Z", to: "2035-01-01T00:00:00Z" }],
  }

  expect mission.run("--until 2027-04-01 --lift-ahead") == printing("ahead_year.txt")
}

test "an early pair that would drift over the ceiling brings headroom about" with scenarios {
  mission = MissionFile {
    orbit: Orbit { perigee_km: 640.0, apogee_km: 1000.0, inclination_deg: 90.0 },
    band: Band { floor_km: 827.75, ceiling_km: 827.85 },
    craft: Craft { fuel_kg: 4, reserve_kg: 1 },
    forbidden: [Period { from: "2027-03-03T00:00:00Z", to: "2027-05-20T00:00:00Z" }],
  }

  expect mission.run("--until 2027-06-01 --lift-ahead") == printing("ahead_headroom.txt")
}

test "a lift that can't be paid for doesn't have to wait" with scenarios {
  mission = MissionFile {
    orbit: Orbit { perigee_km: 400.0, apogee_km: 410.0, inclination_deg: 51.6 },
    band: Band { floor_km: 390.0, ceiling_km: 410.0 },
    craft: Craft { fuel_kg: 1.0003, reserve_kg: 1 },
    forbidden: [Period { from: "2027-03-15T00:00:00Z", to: "2027-04-20T00:00:00Z" }],
  }

  expect mission.run("--until 2027-05-01 --lift-ahead") == printing("ahead_too_little_fuel.txt")
}

test "an orbit that's above the band as a period begins has to wait for its lift" with scenarios {
  mission = MissionFile {
    orbit: Orbit { perigee_km: 400.0, apogee_km: 900.0, inclination_deg: 51.6 },
    band: Band { floor_km: 651.0, ceiling_km: 652.0 },
    craft: Craft { fuel_kg: 4, reserve_kg: 1 },
    forbidden: [Period { from: "2027-03-03T00:00:00Z", to: "2027-03-30T00:00:00Z" }],
  }

  expect mission.run("--until 2027-04-01 --lift-ahead") == printing("ahead_above_band.txt")
}

test "an early pair goes to the aim" with scenarios {
  mission = MissionFile {
    orbit: Orbit { perigee_km: 400.0, apogee_km: 410.0, inclination_deg: 51.6 },
    band: Band { floor_km: 390.0, ceiling_km: 410.0, aim_km: 403.0 },
    craft: Craft { fuel_kg: 4, reserve_kg: 1 },
    forbidden: [Period { from: "2027-04-10T00:00:00Z", to: "2027-04-20T00:00:00Z" }],
  }

  expect mission.run("--until 2027-05-01 --lift-ahead") == printing("aim_early.txt")
}

test "an orbit above the aim has no chance" with scenarios {
  mission = MissionFile {
    orbit: Orbit { perigee_km: 400.0, apogee_km: 410.0, inclination_deg: 51.6 },
    band: Band { floor_km: 390.0, ceiling_km: 410.0, aim_km: 392.0 },
    craft: Craft { fuel_kg: 4, reserve_kg: 1 },
    forbidden: [Period { from: "2027-03-10T00:00:00Z", to: "2027-03-27T00:00:00Z" }],
  }

  expect mission.run("--until 2027-03-29 --lift-ahead") == printing("aim_no_chance.txt")
}
