// These tests run the real main on a simulated machine.
import tasks
import server/scenarios { CommandResult, run_command, start_command }
import ./samples { changed, oval_mission, short_mission }

fn with_tool(scene: fn()) {
  scenarios.run(main, autostart: false, files: [("mission.json", short_mission)], scene)
}

const golden = embed "../test/golden/"

fn printing(file: Str) -> CommandResult {
  (_, report) = golden.first_where(((name, _)) => name == file) else panic("there's no such file")
  CommandResult { stdout: report.utf8_lossy() }
}

test "the report lists each case's burns and a summary, as far as --until" with scenarios {
  with_tool(() => {
    expect run_command("mission.json --until 2027-03-25") == printing("short_mission.txt")
  })
}

const imager_file: [u8] = embed "../examples/imager.json"

// Runs the example, with pieces of its text replaced.
fn run_imager(changes: [(Str, Str)], until: Str, option: Str = "") -> CommandResult {
  var input = imager_file.utf8_lossy()
  for (from, to) in changes {
    expect input.count(from) == 1
    input = input.replace(from, to)
  }

  run_command("- --until {until} {option}", input: input)
}

test "a tank that can't pay for a lift to a high ceiling is spent on a smaller one" with scenarios {
  with_tool(() => {
    expect run_imager([(`"ceiling_km": 410`, `"ceiling_km": 500`)], "2027-05-26")
      == printing("high_ceiling.txt")
  })
}

test "what the usual pairs leave over buys a last pair" with scenarios {
  with_tool(() => {
    expect run_imager([], "2027-07-08") == printing("leftover_fuel.txt")
  })
}

test "a lift that grows too dear in a forbidden period doesn't end the upkeep" with scenarios {
  with_tool(() => {
    expect run_imager([("04-10", "03-20"), ("04-20", "05-10")], "2027-05-11")
      == printing("long_closure.txt")
  })
}

test "after a last pair, the fuel runs out when the orbit next needs lifting" with scenarios {
  with_tool(() => {
    cubesat = run_imager(
      [
        (`400, "apogee_km": 410`, `300, "apogee_km": 310`),
        (`"dry_mass_kg": 150`, `"dry_mass_kg": 4`),
        (`"fuel_kg": 4`, `"fuel_kg": 0.05`),
        (`"reserve_kg": 1`, `"reserve_kg": 0.01`),
        (`"area_m2": 1.5`, `"area_m2": 0.03`),
        (`"specific_impulse_s": 220`, `"specific_impulse_s": 70`),
        (`390, "ceiling_km": 410`, `295, "ceiling_km": 320`),
        (`{"from": "2027-04-10T00:00:00Z", "to": "2027-04-20T00:00:00Z"}`, ""),
        (`"air": [`, `"air": [{"height_km": 100, "kg_per_m3": 5.297e-7},`),
        (`3.019e-15}`, `3.019e-15}, {"height_km": 2000, "kg_per_m3": 1e-16}`),
      ],
      "2027-12-01",
    )
    expect cubesat == printing("cubesat.txt")
  })
}

test "fuel that would climb less than 10 m isn't burned" with scenarios {
  with_tool(() => {
    expect run_imager([(`"fuel_kg": 4`, `"fuel_kg": 1.0003`)], "2027-04-01")
      == printing("too_little_fuel.txt")
  })
}

// The example's last three rows.
const row_600 = `,` + "\n    " + `{"height_km": 600, "kg_per_m3": 1.454e-13}`
const row_800 = `,` + "\n    " + `{"height_km": 800, "kg_per_m3": 1.170e-14}`
const row_1000 = `,` + "\n    " + `{"height_km": 1000, "kg_per_m3": 3.019e-15}`

test "an air table that stops short of the apogee, or of 1,000 km, is refused" with scenarios {
  with_tool(() => {
    must_reach = "upkeep: the air table must reach from 120 km (reentry_km) to"
    oval = (`400, "apogee_km": 410`, `500, "apogee_km": 700`)
    expect run_imager([oval, (row_600, ""), (row_800, ""), (row_1000, "")], "2027-03-02")
      == CommandResult { exit_code: 1, stderr: "{must_reach} 700 km\n" }
    expect run_imager([(`"apogee_km": 410`, `"apogee_km": 1500`), (row_1000, "")], "2027-03-02")
      == CommandResult { exit_code: 1, stderr: "{must_reach} 1000 km\n" }
  })
}

test "the mission may come on standard input" with scenarios {
  with_tool(() => {
    expect run_command("- --until 2027-03-03", input: short_mission)
      == run_command("mission.json --until 2027-03-03")
  })
}

test "a forecast that starts near the end of the calendar stops there" with scenarios {
  with_tool(() => {
    result = run_command("-", input: changed("2027-03-01", "9999-12-29"))
    expect result.exit_code == 0 and result.stdout.contains("not before 9999-12-31")
  })
}

test "the report says when lifts stay clear of the ceiling" with scenarios {
  with_tool(() => {
    result = run_command("- --until 2027-05-01", input: oval_mission(90.0, 1240.0, 1240.02))
    expect result.stdout.contains("so lifts stay 0.01 km clear of the ceiling.")
  })
}

test "the report says when headroom leaves no lift to make" with scenarios {
  with_tool(() => {
    drifting = run_imager(
      [
        (`400, "apogee_km": 410`, `800, "apogee_km": 2000`),
        (`51.6`, `63.43, "argument_of_perigee_deg": 135`),
        (`"area_m2": 1.5`, `"area_m2": 0.001`),
        (`390, "ceiling_km": 410`, `1433.9, "ceiling_km": 1433.91`),
        (`{"from": "2027-04-10T00:00:00Z", "to": "2027-04-20T00:00:00Z"}`, ""),
        (`"air": [`, `"air": [{"height_km": 100, "kg_per_m3": 5.297e-7},`),
        (`3.019e-15}`, `3.019e-15}, {"height_km": 1500, "kg_per_m3": 5e-16}`),
      ],
      "2028-09-01",
    )
    expect drifting == printing("no_lift.txt")
  })
}

test "--lift-ahead holds the example's band through its forbidden period" with scenarios {
  with_tool(() => {
    expect run_imager([], "2027-05-01", "--lift-ahead") == printing("ahead_imager.txt")
  })
}

test "an early pair is flown even if it won't hold the band to the period's end" with scenarios {
  with_tool(() => {
    changes = [
      (`400, "apogee_km": 410`, `300, "apogee_km": 310`),
      (`"fuel_kg": 4`, `"fuel_kg": 20`),
      (`390, "ceiling_km": 410`, `290, "ceiling_km": 320`),
      ("04-10", "03-10"),
      ("04-20", "03-23"),
    ]
    expect run_imager(changes, "2027-03-25", "--lift-ahead") == printing("ahead_long_closure.txt")
  })
}

test "a gap of four hours between periods has a chance, and half an hour has none" with scenarios {
  with_tool(() => {
    periods = """
      2027-03-01T00:00:00Z", "to": "2027-03-15T00:00:00Z"},
      \{"from": "2027-03-15T00:30:00Z", "to": "2027-04-05T00:00:00Z"},
      \{"from": "2027-04-05T04:00:00Z
      """
    changes = [("2027-04-10T00:00:00Z", periods), ("04-20", "04-25")]
    expect run_imager(changes, "2027-04-27", "--lift-ahead") == printing("ahead_gaps.txt")
  })
}

test "an early pair may spend the last of the fuel, which runs out later" with scenarios {
  with_tool(() => {
    changes = [(`"fuel_kg": 4`, `"fuel_kg": 1.2`), ("04-10", "03-15")]
    expect run_imager(changes, "2027-05-01", "--lift-ahead") == printing("ahead_last_pair.txt")
  })
}

test "the look ahead goes past --until, but not past a year" with scenarios {
  with_tool(() => {
    changes = [
      (`400, "apogee_km": 410`, `520, "apogee_km": 530`),
      (`390, "ceiling_km": 410`, `510, "ceiling_km": 535`),
      ("04-10", "03-10"),
      ("2027-04-20", "2035-01-01"),
    ]
    expect run_imager(changes, "2027-04-01", "--lift-ahead") == printing("ahead_year.txt")
  })
}

test "an early pair that would drift over the ceiling brings headroom about" with scenarios {
  with_tool(() => {
    changes = [
      (`400, "apogee_km": 410`, `640, "apogee_km": 1000`),
      (`51.6`, `90`),
      (`390, "ceiling_km": 410`, `827.75, "ceiling_km": 827.85`),
      ("04-10", "03-03"),
      ("04-20", "05-20"),
    ]
    expect run_imager(changes, "2027-06-01", "--lift-ahead") == printing("ahead_headroom.txt")
  })
}

test "a lift that can't be paid for doesn't have to wait" with scenarios {
  with_tool(() => {
    changes = [(`"fuel_kg": 4`, `"fuel_kg": 1.0003`), ("04-10", "03-15")]
    expect run_imager(changes, "2027-05-01", "--lift-ahead")
      == printing("ahead_too_little_fuel.txt")
  })
}

test "an orbit that's above the band as a period begins has to wait for its lift" with scenarios {
  with_tool(() => {
    changes = [
      (`"apogee_km": 410`, `"apogee_km": 900`),
      (`390, "ceiling_km": 410`, `651, "ceiling_km": 652`),
      ("04-10", "03-03"),
      ("04-20", "03-30"),
    ]
    expect run_imager(changes, "2027-04-01", "--lift-ahead") == printing("ahead_above_band.txt")
  })
}

const no_period = (`{"from": "2027-04-10T00:00:00Z", "to": "2027-04-20T00:00:00Z"}`, "")

test "a lift goes to the aim, and only once the average is below the floor" with scenarios {
  with_tool(() => {
    expect run_imager([("410}", `410, "aim_km": 400}`), no_period], "2027-05-15")
      == printing("aim_imager.txt")
  })
}

test "a lift goes all the way to the aim from far below the band" with scenarios {
  with_tool(() => {
    changes = [
      ("410}", `410, "aim_km": 402}`),
      no_period,
      (`400, "apogee_km": 410`, `360, "apogee_km": 366`),
    ]
    expect run_imager(changes, "2027-04-01") == printing("aim_from_below.txt")
  })
}

test "an aim that's too dear gets a last pair, and sets the amount that's needed" with scenarios {
  with_tool(() => {
    changes = [("410}", `410, "aim_km": 397.5}`), no_period, (`"fuel_kg": 4`, `"fuel_kg": 1.5`)]
    expect run_imager(changes, "2027-06-01") == printing("aim_last_pair.txt")
  })
}

test "an early pair goes to the aim" with scenarios {
  with_tool(() => {
    expect run_imager([("410}", `410, "aim_km": 403}`)], "2027-05-01", "--lift-ahead")
      == printing("aim_early.txt")
  })
}

test "an orbit above the aim has no chance" with scenarios {
  with_tool(() => {
    changes = [("410}", `410, "aim_km": 392}`), ("04-10", "03-10"), ("04-20", "03-27")]
    expect run_imager(changes, "2027-03-29", "--lift-ahead") == printing("aim_no_chance.txt")
  })
}

test "a larger pair may pass an aim that's too low to hold the floor" with scenarios {
  with_tool(() => {
    changes = [
      (`400, "apogee_km": 410`, `250, "apogee_km": 252`),
      (`390, "ceiling_km": 410`, `250, "ceiling_km": 270, "aim_km": 250.3`),
      no_period,
    ]
    expect run_imager(changes, "2027-03-02") == printing("aim_larger_pair.txt")
  })
}

test "a larger pair heads for the aim, and not for the middle of a wide band" with scenarios {
  with_tool(() => {
    changes = [
      (`400, "apogee_km": 410`, `260, "apogee_km": 270`),
      (`390, "ceiling_km": 410`, `250, "ceiling_km": 450, "aim_km": 251`),
      (`"fuel_kg": 4`, `"fuel_kg": 20`),
      no_period,
    ]
    expect run_imager(changes, "2027-03-03") == printing("aim_small_shortfall.txt")
  })
}

// Over the equator, a transfer goes a little higher than it's worked out to.
fn run_over_equator(orbit: Str, band: Str, until: Str) -> CommandResult {
  changes = [
    (`400, "apogee_km": 410`, orbit),
    (`51.6`, `0`),
    (`390, "ceiling_km": 410`, band),
    (`"fuel_kg": 4`, `"fuel_kg": 20`),
    no_period,
  ]
  run_imager(changes, until)
}

test "a pair that would overshoot an aim on the ceiling is shrunk to 10 m under it" with scenarios {
  with_tool(() => {
    band = `400, "ceiling_km": 600, "aim_km": 600`
    expect run_over_equator(`400, "apogee_km": 400`, band, "2027-04-01")
      == printing("aim_on_ceiling.txt")
  })
}

test "a pair that would overshoot a narrow band doesn't put later lifts off" with scenarios {
  with_tool(() => {
    band = `550, "ceiling_km": 550.2, "aim_km": 550.1`
    expect run_over_equator(`500, "apogee_km": 500`, band, "2027-03-10")
      == printing("aim_narrow_band.txt")
  })
}

// Burns are only allowed in each day's first 40 minutes, and a pair's are 45 minutes apart.
fn run_with_short_windows(until: Str, option: Str = "") -> CommandResult {
  periods = List
    .filled_by(20, index => {
      day = "2027-03-{(index + 1).zero_pad(2)}"
      "\{\"from\": \"{day}T00:40:00Z\", \"to\": \"{day}T23:59:59Z\"}"
    })
    .join(", ")

  changes = [
    (`400, "apogee_km": 410`, `260, "apogee_km": 270`),
    (`390, "ceiling_km": 410`, `250, "ceiling_km": 270`),
    (no_period.0, periods[..]),
  ]
  run_imager(changes, until, option)
}

test "the report says when a lift is due but no pair fits, with --lift-ahead too" with scenarios {
  with_tool(() => {
    expect run_with_short_windows("2027-03-20") == printing("unmet_short_windows.txt")
    expect run_with_short_windows("2027-03-04", "--lift-ahead") == printing("unmet_ahead.txt")
  })
}

test "the report says when a lift is due whose pair the end cuts in two" with scenarios {
  with_tool(() => {
    expect run_imager([("04-20T00:00", "04-19T23:30")], "2027-04-20")
      == printing("unmet_cut_pair.txt")
  })
}

// Its lift falls due so low that the usual pair would come down before its second burn.
fn run_with_low_aim(reserve_kg: Str) -> CommandResult {
  reserve = `"reserve_kg": ` + reserve_kg
  changes = [
    (`400, "apogee_km": 410`, `200, "apogee_km": 200`),
    (`390, "ceiling_km": 410`, `150, "ceiling_km": 350, "aim_km": 160`),
    (`"fuel_kg": 4`, `"fuel_kg": 60`),
    (`"reserve_kg": 1`, reserve[..]),
    no_period,
  ]
  run_imager(changes, "2027-03-03")
}

test "a larger pair saves a craft that would come down during the usual one" with scenarios {
  with_tool(() => {
    expect run_with_low_aim("1") == printing("saved_by_larger_pair.txt")
  })
}

test "the report says when no pair that can be paid for would save the craft" with scenarios {
  with_tool(() => {
    expect run_with_low_aim("58.5") == printing("unmet_too_low.txt")
  })
}

test "an aim on the floor or over the ceiling is refused" with scenarios {
  with_tool(() => {
    aim = each(`410, "aim_km": 390}`, `410, "aim_km": 410.001}`)
    expect run_imager([("410}", aim)], "2027-03-02") == CommandResult {
      exit_code: 1,
      stderr: "upkeep: \"band\": aim_km must be above floor_km, and at most ceiling_km\n",
    }
  })
}

test "a mistake gets a message and an exit code, and no forecast" with scenarios {
  with_tool(() => {
    expect run_command("-", input: changed(`"area_m2": 2, `, ""))
      == CommandResult { exit_code: 1, stderr: "upkeep: \"craft.area_m2\": is needed\n" }
    expect run_command("mission.json --until 2027-03-01") == CommandResult {
      exit_code: 1,
      stderr: "upkeep: --until must be after the start, 2027-03-01\n",
    }

    expect run_command("x")
      == CommandResult { exit_code: 2, stderr: "upkeep: \"x\": no such file or folder\n" }
    expect run_command("mission.json --until soon").exit_code == 2
    expect run_command("--help").stdout.contains("usage")
  })
}

// Changes one byte of a valid mission, or cuts it off there.
test "a damaged mission doesn't crash or hang the program" (position: u16, new_byte: u8?) {
  var input = copy short_mission.bytes
  index = Int(position) % input.size
  if new_byte is some(byte) { input[index] = byte } else { input.truncate(index) }
  plan = mission.parse(input) catch _ { return }
  _ = tasks.isolated(
    limits: tasks.Limits { cpu: :total(5s), memory: 1 << 28 },
    () => forecast(plan, :dense, plan.start + 24 * 3600).reentry,
  )
}

test "a reader that goes away ends the tool with 141" with scenarios {
  with_tool(() => {
    process = start_command("mission.json --until 2027-03-02")
    process.close_output()
    expect process.wait_for_exit(1m) == 141
  })
}
