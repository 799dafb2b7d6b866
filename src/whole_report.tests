// Gives the command generated mission files, and compares every word that it prints with what the
// plain planner says.
import time
import server/scenarios { run_command }
import ./drafts { Closure, Draft, Zone, until }
import ./main
import ./plain_planner { Outcome, plan }

const cases = [("thin", 0.25), ("normal", 1.0), ("dense", 3.0)]

fn expect_plain_report(draft: Draft, closures: [Closure], lifts_ahead: Bool = false) {
  var expected = List<Text>()
  var summary: List<Text> = ["Air Pairs Fuel left (kg) Fuel runs out Reentry"]
  for (name, factor) in cases {
    outcome = plan(draft, closures, factor, lifts_ahead)
    expected.push("In {name} air (the table's density x {factor})")
    expected.append(details(draft, outcome))
    summary.push("{name} {totals(outcome)}")
  }

  expected.append(summary)
  option = if lifts_ahead { "--lift-ahead" } else { "" }
  result = run_command("- --until {until} {option}", input: draft.file(closures))
  expect result.stderr == "" and result.exit_code == 0

  printed = result.stdout.lines().map(line => line.words().list().join(" "))
  for index, line in expected { expect printed.get(index) == line }
  expect printed.size == expected.size
}

fn details(draft: Draft, outcome: Outcome) -> List<Text> {
  heading = "Pair Time Average (km) Delta-v (m/s) Fuel used (kg) Fuel left (kg)"
  var lines: List<Text> = [if outcome.pairs.is_empty() { "No burns." } else { heading }]
  var left_kg = draft.fuel_kg()
  for index, pair in outcome.pairs {
    for (burn, average) in [(pair.first, " {pair.average_km.to_fixed(2)}"), (pair.second, "")] {
      left_kg -= burn.fuel_kg
      amounts = "{burn.delta_v_m_s.to_fixed(3)} {burn.fuel_kg} {left_kg}"
      lines.push("{index + 1} {utc(burn.at)}{average} {amounts}")
    }
  }

  for remark in outcome.remarks {
    lines.push(match remark {
      :early(number, at) =>
        "Pair {number} is early: without it, a lift would have to wait from {utc(at)}."
      :wait(at, averages) => {
        lowest = (averages.min() else panic("it starts with one")).to_fixed(2)
        "A lift has to wait from {utc(at)}, and the average sinks to {lowest} km."
      }
    })
  }

  unmet = outcome.due.first_where(at => outcome.pairs.all(pair => pair.second.at < at))
  if outcome.shortage is none and unmet is some(at) {
    limit = if outcome.reentry is none { "the forecast ends" } else { "reentry" }
    lines.push("A lift is due from {utc(at)}, but no pair fits before {limit}.")
  }

  if outcome.averages.min() is some(lowest) and outcome.averages.max() is some(highest) {
    range = "{lowest.to_fixed(2)} to {highest.to_fixed(2)} km"
    lines.push("While the fuel lasts, the average altitude is {range}.")
  }

  if outcome.headroom_km > 0.0 {
    clear = "{outcome.headroom_km.to_fixed(2)} km clear of the ceiling"
    lines.push(
      if outcome.pairs.is_empty() {
        "No lift is made, since the average would later drift over the ceiling."
      } else {
        "The average drifts up between burns, so lifts stay {clear}."
      }
    )
  }

  if outcome.shortage is some((at, needed_kg)) {
    spare = "there's {left_kg - draft.reserve_kg()} kg above the reserve"
    lines.push("The fuel runs out at {utc(at)}: a pair needs {needed_kg} kg, and {spare}.")
  }

  lines.push("")
  lines
}

fn totals(outcome: Outcome) -> Text {
  dates = match (outcome.shortage, outcome.reentry) {
    (some((at, _)), some(reentry)) => "{day(at)} {day(reentry)}"
    (some((at, _)), none) => "{day(at)} not before {until}"
    (none, some(reentry)) => "not before reentry {day(reentry)}"
    (none, none) => "not before {until} not before {until}"
  }

  "{outcome.pairs.size} {outcome.left_kg} {dates}"
}

fn utc(at: Int) -> Text { "{time.format(Moment.from_seconds(at)).first_bytes(19)}Z" }
fn day(at: Int) -> Text { utc(at).first_bytes(10) }

type Nudge = Int where -1500 <= it <= 1500  // milliseconds
type Edge = begins | ends

// A period that begins or ends within a moment of a burn, since one at random seldom does. Its
// other end may be anywhere in the 13 hours beyond.
data Obstacle {
  case: u8,
  pair: u8,
  is_second: Bool,
  edge: Edge,
  nudge: Nudge,
  length: u16,
  zone: Zone,
}

type Obstacles = List<Obstacle> where it.size <= 4

// Puts each obstacle in the way of the schedule that the earlier ones left.
fn placed(draft: Draft, obstacles: [Obstacle], lifts_ahead: Bool = false) -> List<Closure> {
  var closures = List<Closure>()
  for obstacle in obstacles {
    pairs = plan(draft, closures, cases[obstacle.case % 3].1, lifts_ahead).pairs
    if pairs.is_empty() { continue }

    pair = pairs[Int(obstacle.pair) % pairs.size]
    burn = if obstacle.is_second { pair.second } else { pair.first }
    (edge_ms, length_ms) = (1000 * burn.at + obstacle.nudge, 719 * Int(obstacle.length))
    from_ms = if obstacle.edge is :begins { edge_ms } else { edge_ms - length_ms }
    closures.push(Closure { from_ms, to_ms: from_ms + length_ms, zone: obstacle.zone })
  }

  closures
}

test "a mission file's report is the plain planner's" (draft: Draft, obstacles: Obstacles)
    with scenarios {
  scenarios.run(
    main.main,
    autostart: false,
    () => expect_plain_report(draft, placed(draft, obstacles)),
  )
}

test "with --lift-ahead, the report is the plain planner's too" (draft: Draft, obstacles: Obstacles)
    with scenarios {
  scenarios.run(
    main.main,
    autostart: false,
    () => expect_plain_report(draft, placed(draft, obstacles, true), true),
  )
}

test "burns get cheaper along a schedule, as the rocket equation says" with scenarios {
  draft = Draft {
    start_ms: 999,
    zone: 23,
    floor_km: 233,
    width_km: 2,
    lead_km: -5,
    ovality_km: 0,
    inclination_deg: 52,
    anomaly_deg: 0,
    dry_kg: 40,
    usable_grams: 6000,
    reserve_grams: 100,
    impulse_s: 40,
  }

  outcome = plan(draft, [], 1.0)
  expect outcome.pairs.size > 10 and outcome.shortage is not none
  costs = outcome.pairs.map(pair => F64(pair.first.fuel_kg) / pair.first.delta_v_m_s)
  expect costs[costs.size - 1] < 0.9 * costs[0]
  scenarios.run(main.main, autostart: false, () => expect_plain_report(draft, []))
}

test "early pairs and waits are listed together, in time order" with scenarios {
  draft = Draft {
    start_ms: 0,
    zone: 0,
    floor_km: 290,
    width_km: 2,
    lead_km: -12,
    ovality_km: 0,
    inclination_deg: 52,
    anomaly_deg: 0,
    dry_kg: 60,
    usable_grams: 2000,
    reserve_grams: 100,
    impulse_s: 220,
  }

  closures = [(0, 10), (24, 44), (60, 200)].map(((from, to)) => Closure {
    from_ms: 1000 * (draft.start() + 3600 * from),
    to_ms: 1000 * (draft.start() + 3600 * to),
    zone: 0,
  })

  // The first period has no chance before it, and a lift is due at the last one before the second.
  are_early = plan(draft, closures, 1.0, true).remarks.map(remark => remark is :early(_, _))
  expect are_early == [false, false, true, false]
  scenarios.run(main.main, autostart: false, () => expect_plain_report(draft, closures, true))
}

// 1,606 g only pays for a last pair, which overshoots too but isn't shrunk.
test "an aim on the ceiling gets the plain planner's shrunken pair, or its headroom"
    with scenarios {
  (usable_grams, headroom_km) = each((6000, 0.0), (1606, 2.0))
  draft = Draft {
    start_ms: 0,
    zone: 0,
    floor_km: 320,
    width_km: 20,
    aim_percent: 100,
    lead_km: -10,
    ovality_km: 0,
    inclination_deg: 0,
    anomaly_deg: 0,
    dry_kg: 150,
    usable_grams,
    reserve_grams: 100,
    impulse_s: 220,
  }

  expect plan(draft, [], 0.25).headroom_km == headroom_km
  scenarios.run(main.main, autostart: false, () => expect_plain_report(draft, []))
}
