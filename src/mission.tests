import ./samples { changed, extended, short_mission }

fn refusal(source: Str) -> Text {
  _ = parse(source) catch e { return e.why }
  "accepted"
}

test "a mission is read, with defaults for what it leaves out" {
  mission = parse(short_mission)
  expect mission.start == 1_803_859_200
  expect mission.orbit.apogee_km == 305.0 and mission.orbit.true_anomaly_deg == 0.0
  expect mission.craft.reserve_kg == 0.5 and mission.craft.drag_coefficient == 2.2
  expect mission.reentry_km == 120.0
  expect Case.all.map(case => mission.density_factors.of_case(case)) == [0.5, 1.0, 2.0]
}

test "a start may have an offset and a fraction of a second" {
  expect parse(changed("00:00:00Z", "02:00:00.75+02:00")).start == 1_803_859_200
}

test "forbidden periods are read as whole seconds, even before 1970" {
  mission = parse(extended("""
    "forbidden": [
      \{"from": "2027-03-01T00:00:10.9Z", "to": "2027-03-01T01:00:20.9+01:00"},
      \{"from": "1969-12-31T23:59:58.5Z", "to": "1969-12-31T23:59:58.5Z"}
    ]
    """))
  expect mission.forbidden
    == Periods([Period { from: 1_803_859_210, to: 1_803_859_220 }, Period { from: -2, to: -2 }])
}

test "a forbidden period that runs backward is refused" {
  backward = `"forbidden": [{"from": "2027-03-02T00:00:00Z", "to": "2027-03-01T00:00:00Z"}]`
  expect refusal(extended(backward)) == `"forbidden[0]": ends before it begins`
}

test "a mission that can't be right is refused, with the reason" {
  expect refusal(changed(`"area_m2": 2, `, "")) == `"craft.area_m2": is needed`
  expect refusal(changed(`"area_m2": 2`, `"area_m2": 0`))
    == `"craft.area_m2": must be over 0, and at most 1e9`
  expect refusal(changed(`"area_m2": 2`, `"area_m2": "NaN"`))
    == `"craft.area_m2": must be over 0, and at most 1e9`
  expect refusal(changed(`"dry_mass_kg": 100`, `"dry_mass_kg": 0`))
    == `"craft.dry_mass_kg": must be over 0, and at most 1e9`
  expect refusal(changed(`"dry_mass_kg": 100`, `"dry_mass_kg": 1e2`)) == "accepted"
  expect refusal(changed(`"fuel_kg": 2`, `"fuel_kg": 2.0000001`))
    == `"craft.fuel_kg": must have at most 6 digits after the point`
  expect refusal(changed(`"fuel_kg": 2`, `"fuel_kg": 0.4`))
    == `"craft": reserve_kg is more than fuel_kg`
  expect refusal(changed(`"apogee_km": 305`, `"apogee_km": 290`))
    == `"orbit": perigee_km is above apogee_km`
  expect refusal(changed(`"apogee_km": 305`, `"apogee_km": 35786`))
    == `"orbit.apogee_km": must be 0 to 2000`
  expect refusal(changed("3.7e-12", "0")) == `"air[4].kg_per_m3": must be over 0, and at most 1000`
  expect refusal(changed("3.7e-12", "3.7e-2")) == "the air table is denser at 400 km than below it"
  expect refusal(extended(`"reentry": 150`))
    == "line 9: reentry isn't allowed here. Did you mean reentry_km?"
  expect refusal(extended(`"reentry_km": 295`))
    == "the perigee and the band must be above 295 km (reentry_km)"
  expect refusal(changed(`"floor_km": 290`, `"floor_km": 120`))
    == "the perigee and the band must be above 120 km (reentry_km)"
  expect refusal(changed(`"floor_km": 290`, `"floor_km": 310`))
    == `"band": floor_km must be below ceiling_km`
  expect refusal(changed(`"ceiling_km": 310`, `"ceiling_km": 450`))
    == "the air table must reach from 120 km (reentry_km) to 450 km"
  expect refusal(extended(`"reentry_km": 80`))
    == "the air table must reach from 80 km (reentry_km) to 310 km"
  expect refusal(changed(`295, "apogee_km": 305`, `401, "apogee_km": 401`))
    == "the air table must reach from 120 km (reentry_km) to 401 km"
  expect refusal(extended(`"density_factors": {"thin": 1.5}`))
    == `"density_factors": thin must be at most 1, and dense at least 1`
}

fn aimed(value: Str) -> Text { changed(`"floor_km"`, `"aim_km": ` + value + `, "floor_km"`) }

test "an aim is optional, and may be from just over the floor up to the ceiling" {
  expect parse(short_mission).band.aim_km is none and parse(aimed("null")).band.aim_km is none
  expect parse(aimed("290.000001")).band.aim_km == 290.000001
  expect parse(aimed("310")).band.aim_km == 310.0
}

test "any other aim is refused by name" {
  value = each("290", "289", "310.000001", "0", "-300", "2001", "1e999", `"NaN"`, `"300"`, "[300]")
  expect refusal(aimed(value)).contains("aim_km")
}

type HundredsOfKm = Int where 4 <= it <= 20
type Nudge = Int where -1 <= it <= 1

test "a table is accepted just when it reaches the band and the orbit, as far as 1,000 km" (
  one_end: HundredsOfKm,
  other_end: HundredsOfKm,
  ceiling: HundredsOfKm,
  nudge: Nudge,
) {
  (perigee_km, apogee_km) = (100 * min(one_end, other_end) - 1, 100 * max(one_end, other_end))
  ceiling_km = 100 * ceiling - 2
  needed_km = max(max(perigee_km, ceiling_km), if apogee_km > 1000 { 1000 } else { apogee_km })
  top_km = each(perigee_km, apogee_km, ceiling_km, 1000) + nudge
  source = changed(`295, "apogee_km": 305`, "{perigee_km}, \"apogee_km\": {apogee_km}")
    .replace(`"ceiling_km": 310`, "\"ceiling_km\": {ceiling_km}")
    .replace(`"height_km": 400`, "\"height_km\": {top_km}")
  too_short = "the air table must reach from 120 km (reentry_km) to {needed_km} km"
  expect refusal(source) == if top_km >= needed_km { "accepted" } else { too_short }
}
