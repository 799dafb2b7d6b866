// These tests run the real main on a simulated machine.
import tasks
import server/scenarios { CommandResult, run_command, start_command }
import ./samples { changed, oval_mission, short_mission }

fn with_tool(scene: fn()) {
  scenarios.run(main, autostart: false, files: [("mission.json", short_mission)], scene)
}

const short_report: [u8] = embed "../test/golden/short_mission.txt"

test "the report lists each case's burns and a summary, as far as --until" with scenarios {
  with_tool(() => {
    expect run_command("mission.json --until 2027-03-25")
      == CommandResult { stdout: short_report.utf8_lossy() }
  })
}

test "the mission may come on standard input" with scenarios {
  with_tool(() => {
    expect run_command("- --until 2027-03-03", input: short_mission)
      == run_command("mission.json --until 2027-03-03")
  })
}

test "a forecast that starts near the end of the calendar stops there" with scenarios {
  with_tool(() => {
    result = run_command("-", input: changed("2027-03-01", "9999-12-29"))
    expect result.exit_code == 0 and result.stdout.contains("not before 9999-12-31")
  })
}

test "the report says when lifts stay clear of the ceiling" with scenarios {
  with_tool(() => {
    result = run_command("- --until 2027-05-01", input: oval_mission(90.0, 1240.0, 1240.02))
    expect result.stdout.contains("so lifts stay 0.01 km clear of the ceiling.")
  })
}

test "a mistake gets a message and an exit code, and no forecast" with scenarios {
  with_tool(() => {
    expect run_command("-", input: changed(`"area_m2": 2, `, ""))
      == CommandResult { exit_code: 1, stderr: "upkeep: \"craft.area_m2\": is needed\n" }
    expect run_command("mission.json --until 2027-03-01") == CommandResult {
      exit_code: 1,
      stderr: "upkeep: --until must be after the start, 2027-03-01\n",
    }

    expect run_command("x")
      == CommandResult { exit_code: 2, stderr: "upkeep: \"x\": no such file or folder\n" }
    expect run_command("mission.json --until soon").exit_code == 2
    expect run_command("--help").stdout.contains("usage")
  })
}

// Changes one byte of a valid mission, or cuts it off there.
test "a damaged mission doesn't crash or hang the program" (position: u16, new_byte: u8?) {
  var input = copy short_mission.bytes
  index = Int(position) % input.size
  if new_byte is some(byte) { input[index] = byte } else { input.truncate(index) }
  plan = mission.parse(input) catch _ { return }
  _ = tasks.isolated(
    limits: tasks.Limits { cpu: :total(5s), memory: 1 << 28 },
    () => forecast(plan, :dense, plan.start + 24 * 3600).reentry,
  )
}

test "a reader that goes away ends the tool with 141" with scenarios {
  with_tool(() => {
    process = start_command("mission.json --until 2027-03-02")
    process.close_output()
    expect process.wait_for_exit(1m) == 141
  })
}
