// These tests run the real main on a simulated machine, to try its input, options and exit codes.
// The other main_*.tests files compare whole reports.
import json
import tasks
import server/scenarios { CommandResult, run_command, start_command }
import ./mission_files {
  Band, Craft, DensityFactors, MissionFile, Orbit, Period, Row, example_air, printing, run_on,
}
import ./samples { changed, short_mission }

const example: [u8] = embed "../examples/imager.json"

fn with_tool(scene: fn()) {
  scenarios.run(main, autostart: false, files: [("mission.json", short_mission)], scene)
}

test "the report lists each case's burns and a summary, as far as --until" with scenarios {
  with_tool(() => {
    expect run_command("mission.json --until 2027-03-25") == printing("short_mission.txt")
  })
}

test "the mission may come on standard input" with scenarios {
  with_tool(() => {
    expect run_command("- --until 2027-03-03", input: short_mission)
      == run_command("mission.json --until 2027-03-03")
  })
}

test "what the example's usual pairs leave over buys a last pair" with scenarios {
  expect run_on(example, "--until 2027-07-08") == printing("leftover_fuel.txt")
}

test "--lift-ahead holds the example's band through its forbidden period" with scenarios {
  expect run_on(example, "--until 2027-05-01 --lift-ahead") == printing("ahead_imager.txt")
}

test "every optional member is heeded, and the air's rows may come in any order" with scenarios {
  mission = MissionFile {
    orbit: Orbit {
      perigee_km: 290.0,
      apogee_km: 310.0,
      inclination_deg: 97.4,
      ascending_node_deg: 40.0,
      argument_of_perigee_deg: 70.0,
      true_anomaly_deg: -120.0,
    },
    band: Band { floor_km: 280.0, ceiling_km: 300.0 },
    craft: Craft { fuel_kg: 2, reserve_kg: 1, drag_coefficient: 2.6 },
    forbidden: [],
    air: example_air.reversed(),
    density_factors: DensityFactors { thin: 0.8, dense: 3.0 },
    reentry_km: 150.0,
  }

  expect mission.run("") == printing("optional_members.txt")
}

test "times may have offsets and fractions, and periods may overlap in any order" with scenarios {
  mission = MissionFile {
    start: "2027-03-01T05:45:00.75+05:45",
    orbit: Orbit { perigee_km: 360.0, apogee_km: 366.0, inclination_deg: 51.6 },
    band: Band { floor_km: 390.0, ceiling_km: 410.0 },
    craft: Craft { fuel_kg: 4, reserve_kg: 1 },
    forbidden: [
      Period { from: "2027-03-01T02:10:00Z", to: "2027-03-01T02:30:00Z" },
      Period { from: "2027-03-01T01:50:01Z", to: "2027-03-01T01:55:00.9Z" },
      Period { from: "2027-03-01T02:00:00+01:00", to: "2027-03-01T02:50:00+01:00" },
      Period { from: "2027-03-01T01:10:00Z", to: "2027-03-01T01:20:00Z" },
      Period { from: "2027-03-01T02:40:00Z", to: "2027-03-01T02:45:00Z" },
    ],
  }

  expect mission.run("--until 2027-03-03") == printing("overlapping_periods.txt")
}

test "a forecast that starts near the end of the calendar stops there" with scenarios {
  mission = MissionFile {
    start: "9999-12-29T00:00:00Z",
    orbit: Orbit { perigee_km: 295.0, apogee_km: 305.0, inclination_deg: 51.6 },
    band: Band { floor_km: 290.0, ceiling_km: 310.0 },
    craft: Craft { fuel_kg: 2, reserve_kg: 0.5, dry_mass_kg: 100, area_m2: 2.0 },
    forbidden: [],
  }

  result = mission.run("")
  expect result.exit_code == 0 and result.stdout.contains("not before 9999-12-31")
}

test "the report says when lifts stay clear of the ceiling" with scenarios {
  mission = MissionFile {
    orbit: Orbit { perigee_km: 500.0, apogee_km: 1900.0, inclination_deg: 90.0 },
    band: Band { floor_km: 1240.0, ceiling_km: 1240.02 },
    craft: Craft { fuel_kg: 4, reserve_kg: 1 },
    forbidden: [],
    air: [
      Row { height_km: 120.0, kg_per_m3: 2.4e-8 },
      Row { height_km: 500.0, kg_per_m3: 7e-13 },
      Row { height_km: 800.0, kg_per_m3: 1.2e-14 },
      Row { height_km: 2000.0, kg_per_m3: 1e-17 },
    ],
  }

  result = mission.run("--until 2027-05-01")
  expect result.stdout.contains("so lifts stay 0.01 km clear of the ceiling.")
}

test "an air table that stops short of the apogee, or of 1,000 km, is refused" with scenarios {
  (perigee_km, apogee_km, top_km, needed_km) =
    each((500.0, 700.0, 500.0, 700), (400.0, 1500.0, 800.0, 1000))
  mission = MissionFile {
    orbit: Orbit { perigee_km, apogee_km, inclination_deg: 51.6 },
    band: Band { floor_km: 390.0, ceiling_km: 410.0 },
    craft: Craft { fuel_kg: 4, reserve_kg: 1 },
    forbidden: [Period { from: "2027-04-10T00:00:00Z", to: "2027-04-20T00:00:00Z" }],
    air: example_air.filter(row => row.height_km <= top_km),
  }

  expect mission.run("--until 2027-03-02") == CommandResult {
    exit_code: 1,
    stderr: "upkeep: the air table must reach from 120 km (reentry_km) to {needed_km} km\n",
  }
}

test "an aim on the floor or over the ceiling is refused" with scenarios {
  mission = MissionFile {
    orbit: Orbit { perigee_km: 400.0, apogee_km: 410.0, inclination_deg: 51.6 },
    band: Band { floor_km: 390.0, ceiling_km: 410.0, aim_km: each(390.0, 410.001) },
    craft: Craft { fuel_kg: 4, reserve_kg: 1 },
    forbidden: [Period { from: "2027-04-10T00:00:00Z", to: "2027-04-20T00:00:00Z" }],
  }

  expect mission.run("--until 2027-03-02") == CommandResult {
    exit_code: 1,
    stderr: "upkeep: \"band\": aim_km must be above floor_km, and at most ceiling_km\n",
  }
}

test "a misspelled member is refused, with the right spelling" with scenarios {
  mission = MissionFile {
    orbit: Orbit { perigee_km: 400.0, apogee_km: 410.0, inclination_deg: 51.6 },
    band: Band { floor_km: 390.0, ceiling_km: 410.0 },
    craft: Craft { fuel_kg: 4, reserve_kg: 1 },
    forbidden: [],
    reentry_km: 150.0,
  }

  expect run_on(json.encode(mission).replace("reentry_km", "reentry"), "") == CommandResult {
    exit_code: 1,
    stderr: "upkeep: line 1: reentry isn't allowed here. Did you mean reentry_km?\n",
  }
}

test "a forecast that would end as it starts is refused" with scenarios {
  mission = MissionFile {
    start: "2027-03-01T00:00:00Z",
    orbit: Orbit { perigee_km: 400.0, apogee_km: 410.0, inclination_deg: 51.6 },
    band: Band { floor_km: 390.0, ceiling_km: 410.0 },
    craft: Craft { fuel_kg: 4, reserve_kg: 1 },
    forbidden: [],
  }

  expect mission.run("--until 2027-03-01") == CommandResult {
    exit_code: 1,
    stderr: "upkeep: --until must be after the start, 2027-03-01\n",
  }
}

test "a mistake gets a message and an exit code, and no forecast" with scenarios {
  with_tool(() => {
    expect run_command("-", input: changed(`"area_m2": 2, `, ""))
      == CommandResult { exit_code: 1, stderr: "upkeep: \"craft.area_m2\": is needed\n" }
    expect run_command("x")
      == CommandResult { exit_code: 2, stderr: "upkeep: \"x\": no such file or folder\n" }
    expect run_command("mission.json --until soon").exit_code == 2
    expect run_command("--help").stdout.contains("usage")
  })
}

// Changes one byte of a valid mission, or cuts it off there.
test "a damaged mission doesn't crash or hang the program" (position: u16, new_byte: u8?) {
  var input = copy short_mission.bytes
  index = Int(position) % input.size
  if new_byte is some(byte) { input[index] = byte } else { input.truncate(index) }
  plan = mission.parse(input) catch _ { return }
  _ = tasks.isolated(
    limits: tasks.Limits { cpu: :total(5s), memory: 1 << 28 },
    () => make_forecast(plan, :dense, plan.start + 24 * 3600).reentry,
  )
}

test "a reader that goes away ends the tool with 141" with scenarios {
  with_tool(() => {
    process = start_command("mission.json --until 2027-03-02")
    process.close_output()
    expect process.wait_for_exit(1m) == 141
  })
}
