// Whole reports of missions that have no aim and don't lift ahead.
import server/scenarios
import ./mission_files { Band, Craft, MissionFile, Orbit, Period, Row, example_air, printing }

test "a tank that can't pay for a lift to a high ceiling is spent on a smaller one" with scenarios {
  mission = MissionFile {
    orbit: Orbit { perigee_km: 400.0, apogee_km: 410.0, inclination_deg: 51.6 },
    band: Band { floor_km: 390.0, ceiling_km: 500.0 },
    craft: Craft { fuel_kg: 4, reserve_kg: 1 },
    forbidden: [Period { from: "2027-04-10T00:00:00Z", to: "2027-04-20T00:00:00Z" }],
  }

  expect mission.run("--until 2027-05-26") == printing("high_ceiling.txt")
}

test "a lift that grows too dear in a forbidden period doesn't end the upkeep" with scenarios {
  mission = MissionFile {
    orbit: Orbit { perigee_km: 400.0, apogee_km: 410.0, inclination_deg: 51.6 },
    band: Band { floor_km: 390.0, ceiling_km: 410.0 },
    craft: Craft { fuel_kg: 4, reserve_kg: 1 },
    forbidden: [Period { from: "2027-03-20T00:00:00Z", to: "2027-05-10T00:00:00Z" }],
  }

  expect mission.run("--until 2027-05-11") == printing("long_closure.txt")
}

test "after a last pair, the fuel runs out when the orbit next needs lifting" with scenarios {
  mission = MissionFile {
    orbit: Orbit { perigee_km: 300.0, apogee_km: 310.0, inclination_deg: 51.6 },
    band: Band { floor_km: 295.0, ceiling_km: 320.0 },
    craft: Craft {
      fuel_kg: 0.05,
      reserve_kg: 0.01,
      dry_mass_kg: 4,
      area_m2: 0.03,
      specific_impulse_s: 70.0,
    },
    forbidden: [],
    air: example_air + [
      Row { height_km: 100.0, kg_per_m3: 5.297e-7 },
      Row { height_km: 2000.0, kg_per_m3: 1e-16 },
    ],
  }

  expect mission.run("--until 2027-12-01") == printing("cubesat.txt")
}

test "fuel that would climb less than 10 m isn't burned" with scenarios {
  mission = MissionFile {
    orbit: Orbit { perigee_km: 400.0, apogee_km: 410.0, inclination_deg: 51.6 },
    band: Band { floor_km: 390.0, ceiling_km: 410.0 },
    craft: Craft { fuel_kg: 1.0003, reserve_kg: 1 },
    forbidden: [Period { from: "2027-04-10T00:00:00Z", to: "2027-04-20T00:00:00Z" }],
  }

  expect mission.run("--until 2027-04-01") == printing("too_little_fuel.txt")
}

test "the report says when headroom leaves no lift to make" with scenarios {
  mission = MissionFile {
    orbit: Orbit {
      perigee_km: 800.0,
      apogee_km: 2000.0,
      inclination_deg: 63.43,
      argument_of_perigee_deg: 135.0,
    },
    band: Band { floor_km: 1433.9, ceiling_km: 1433.91 },
    craft: Craft { fuel_kg: 4, reserve_kg: 1, area_m2: 0.001 },
    forbidden: [],
    air: example_air + [
      Row { height_km: 100.0, kg_per_m3: 5.297e-7 },
      Row { height_km: 1500.0, kg_per_m3: 5e-16 },
    ],
  }

  expect mission.run("--until 2028-09-01") == printing("no_lift.txt")
}

test "the report says when a lift is due whose pair the end cuts in two" with scenarios {
  mission = MissionFile {
    orbit: Orbit { perigee_km: 400.0, apogee_km: 410.0, inclination_deg: 51.6 },
    band: Band { floor_km: 390.0, ceiling_km: 410.0 },
    craft: Craft { fuel_kg: 4, reserve_kg: 1 },
    forbidden: [Period { from: "2027-04-10T00:00:00Z", to: "2027-04-19T23:30:00Z" }],
  }

  expect mission.run("--until 2027-04-20") == printing("unmet_cut_pair.txt")
}

// Burns are only allowed in each day's first 40 minutes, and a pair's are 45 minutes apart.
test "the report says when a lift is due but no pair fits, with --lift-ahead too" with scenarios {
  days = List.filled_by(20, index => "2027-03-{(index + 1).zero_pad(2)}")
  mission = MissionFile {
    orbit: Orbit { perigee_km: 260.0, apogee_km: 270.0, inclination_deg: 51.6 },
    band: Band { floor_km: 250.0, ceiling_km: 270.0 },
    craft: Craft { fuel_kg: 4, reserve_kg: 1 },
    forbidden: days.map(day => Period { from: "{day}T00:40:00Z", to: "{day}T23:59:59Z" }),
  }

  (options, report) = each(
    ("--until 2027-03-20", "unmet_short_windows.txt"),
    ("--until 2027-03-04 --lift-ahead", "unmet_ahead.txt"),
  )
  expect mission.run(options) == printing(report)
}

test "a larger pair reaches a narrow band from far below it" with scenarios {
  mission = MissionFile {
    orbit: Orbit { perigee_km: 330.0, apogee_km: 330.0, inclination_deg: 51.6 },
    band: Band { floor_km: 390.0, ceiling_km: 392.0 },
    craft: Craft { fuel_kg: 6, reserve_kg: 1 },
    forbidden: [],
  }

  expect mission.run("--until 2027-03-03") == printing("far_below_narrow_band.txt")
}

test "a craft that comes down in its first revolution has no average" with scenarios {
  mission = MissionFile {
    orbit: Orbit { perigee_km: 125.0, apogee_km: 125.0, inclination_deg: 51.6 },
    band: Band { floor_km: 200.0, ceiling_km: 220.0 },
    craft: Craft { fuel_kg: 4, reserve_kg: 1 },
    forbidden: [],
  }

  expect mission.run("--until 2027-03-02") == printing("down_at_once.txt")
}

// README.md warns of this mission.
test "a very low floor can lose a craft that has fuel" with scenarios {
  mission = MissionFile {
    orbit: Orbit { perigee_km: 200.0, apogee_km: 200.0, inclination_deg: 51.6 },
    band: Band { floor_km: 175.0, ceiling_km: 275.0 },
    craft: Craft { fuel_kg: 60, reserve_kg: 1, area_m2: 4.0 },
    forbidden: [Period { from: "2027-04-10T00:00:00Z", to: "2027-04-20T00:00:00Z" }],
  }

  expect mission.run("--until 2027-03-02") == printing("floor_loses_craft.txt")
}
