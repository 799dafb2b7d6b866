// Whole reports of missions whose band has an aim.
import server/scenarios
import ./mission_files { Band, Craft, MissionFile, Orbit, Period, Row, example_air, printing }

test "a lift goes to the aim, and only once the average is below the floor" with scenarios {
  mission = MissionFile {
    orbit: Orbit { perigee_km: 400.0, apogee_km: 410.0, inclination_deg: 51.6 },
    band: Band { floor_km: 390.0, ceiling_km: 410.0, aim_km: 400.0 },
    craft: Craft { fuel_kg: 4, reserve_kg: 1 },
    forbidden: [],
  }

  expect mission.run("--until 2027-05-15") == printing("aim_imager.txt")
}

test "a lift goes all the way to the aim from far below the band" with scenarios {
  mission = MissionFile {
    orbit: Orbit { perigee_km: 360.0, apogee_km: 366.0, inclination_deg: 51.6 },
    band: Band { floor_km: 390.0, ceiling_km: 410.0, aim_km: 402.0 },
    craft: Craft { fuel_kg: 4, reserve_kg: 1 },
    forbidden: [],
  }

  expect mission.run("--until 2027-04-01") == printing("aim_from_below.txt")
}

test "an aim that's too dear gets a last pair, and sets the amount that's needed" with scenarios {
  mission = MissionFile {
    orbit: Orbit { perigee_km: 400.0, apogee_km: 410.0, inclination_deg: 51.6 },
    band: Band { floor_km: 390.0, ceiling_km: 410.0, aim_km: 397.5 },
    craft: Craft { fuel_kg: 1.5, reserve_kg: 1 },
    forbidden: [],
  }

  expect mission.run("--until 2027-06-01") == printing("aim_last_pair.txt")
}

test "a larger pair may pass an aim that's too low to hold the floor" with scenarios {
  mission = MissionFile {
    orbit: Orbit { perigee_km: 250.0, apogee_km: 252.0, inclination_deg: 51.6 },
    band: Band { floor_km: 250.0, ceiling_km: 270.0, aim_km: 250.3 },
    craft: Craft { fuel_kg: 4, reserve_kg: 1 },
    forbidden: [],
  }

  expect mission.run("--until 2027-03-02") == printing("aim_larger_pair.txt")
}

test "a larger pair heads for the aim, and not for the middle of a wide band" with scenarios {
  mission = MissionFile {
    orbit: Orbit { perigee_km: 260.0, apogee_km: 270.0, inclination_deg: 51.6 },
    band: Band { floor_km: 250.0, ceiling_km: 450.0, aim_km: 251.0 },
    craft: Craft { fuel_kg: 20, reserve_kg: 1 },
    forbidden: [],
  }

  expect mission.run("--until 2027-03-03") == printing("aim_small_shortfall.txt")
}

test "a larger pair saves a craft that would come down during the usual one" with scenarios {
  mission = MissionFile {
    orbit: Orbit { perigee_km: 200.0, apogee_km: 200.0, inclination_deg: 51.6 },
    band: Band { floor_km: 150.0, ceiling_km: 350.0, aim_km: 160.0 },
    craft: Craft { fuel_kg: 60, reserve_kg: 1 },
    forbidden: [],
  }

  expect mission.run("--until 2027-03-03") == printing("saved_by_larger_pair.txt")
}

test "the report says when no pair that can be paid for would save the craft" with scenarios {
  mission = MissionFile {
    orbit: Orbit { perigee_km: 200.0, apogee_km: 200.0, inclination_deg: 51.6 },
    band: Band { floor_km: 150.0, ceiling_km: 350.0, aim_km: 160.0 },
    craft: Craft { fuel_kg: 60, reserve_kg: 58.5 },
    forbidden: [],
  }

  expect mission.run("--until 2027-03-03") == printing("unmet_too_low.txt")
}

// Over the equator, a transfer goes a little higher than it's worked out to.
test "a pair that would overshoot an aim on the ceiling is shrunk to 10 m under it" with scenarios {
  mission = MissionFile {
    orbit: Orbit { perigee_km: 400.0, apogee_km: 400.0, inclination_deg: 0.0 },
    band: Band { floor_km: 400.0, ceiling_km: 600.0, aim_km: 600.0 },
    craft: Craft { fuel_kg: 20, reserve_kg: 1 },
    forbidden: [],
  }

  expect mission.run("--until 2027-04-01") == printing("aim_on_ceiling.txt")
}

test "a pair that would overshoot a narrow band doesn't put later lifts off" with scenarios {
  mission = MissionFile {
    orbit: Orbit { perigee_km: 500.0, apogee_km: 500.0, inclination_deg: 0.0 },
    band: Band { floor_km: 550.0, ceiling_km: 550.2, aim_km: 550.1 },
    craft: Craft { fuel_kg: 20, reserve_kg: 1 },
    forbidden: [],
  }

  expect mission.run("--until 2027-03-10") == printing("aim_narrow_band.txt")
}

// Only in thin air does it pass the ceiling.
test "a last pair that overshoots the aim brings headroom about" with scenarios {
  mission = MissionFile {
    orbit: Orbit { perigee_km: 400.0, apogee_km: 400.0, inclination_deg: 0.0 },
    band: Band { floor_km: 391.0, ceiling_km: 411.0, aim_km: 411.0 },
    craft: Craft { fuel_kg: 4, reserve_kg: 3.1655 },
    forbidden: [],
  }

  expect mission.run("--until 2027-03-02") == printing("aim_last_pair_overshoots.txt")
}

// In dense air, the revolution after the one that's in the band ends in reentry.
test "a very low aim can lose a craft that has fuel" with scenarios {
  mission = MissionFile {
    orbit: Orbit { perigee_km: 190.0, apogee_km: 190.0, inclination_deg: 51.6 },
    band: Band { floor_km: 155.0, ceiling_km: 355.0, aim_km: 165.0 },
    craft: Craft { fuel_kg: 60, reserve_kg: 1 },
    forbidden: [],
  }

  expect mission.run("--until 2027-03-02") == printing("aim_loses_craft.txt")
}
