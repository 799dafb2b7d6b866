#!/bin/sh
# Runs the built program, $PROGRAM, on a whole century and on long lists.
set -eu

# In air too thin to matter, half a million revolutions end at the altitude where they began.
cat > vacuum.json <<'END'
{
  "start": "2027-03-01T00:00:00Z",
  "orbit": {"perigee_km": 400, "apogee_km": 420, "inclination_deg": 51.6},
  "craft": {"dry_mass_kg": 150, "fuel_kg": 4, "reserve_kg": 1, "area_m2": 1.5,
    "specific_impulse_s": 220},
  "band": {"floor_km": 409, "ceiling_km": 420},
  "air": [{"height_km": 0, "kg_per_m3": 1e-30}, {"height_km": 500, "kg_per_m3": 1e-30}]
}
END
"$PROGRAM" vacuum.json > out
[ "$(grep -c ' 0  *4.000000  not before 2127-03-01  not before 2127-03-01$' out)" = 3 ]
awk '/average altitude/ { seen++; if ($11 - $9 > 0.05) drifted = 1 }
  END { exit drifted || seen != 3 }' out

# For ten years, burns are forbidden in the first 40 minutes of every hour, on days 1 to 28 of each
# month. That's 80,640 periods. The air has a row for every 100 m.
awk 'BEGIN {
  print "{\"start\": \"2027-01-01T00:00:00Z\","
  print "\"orbit\": {\"perigee_km\": 350, \"apogee_km\": 360, \"inclination_deg\": 97},"
  print "\"craft\": {\"dry_mass_kg\": 150, \"fuel_kg\": 150, \"reserve_kg\": 5, \"area_m2\": 1.5,"
  print "\"specific_impulse_s\": 220},"
  print "\"band\": {\"floor_km\": 350, \"ceiling_km\": 352}, \"forbidden\": ["
  for (year = 2027; year < 2037; year++) for (month = 1; month <= 12; month++)
    for (day = 1; day <= 28; day++) for (hour = 0; hour < 24; hour++) {
      at = sprintf("%d-%02d-%02dT%02d", year, month, day, hour)
      printf "%s{\"from\": \"%s:00:00Z\", \"to\": \"%s:39:59Z\"}\n", periods++ ? "," : "", at, at
    }
  print "], \"air\": ["
  for (tenth = 1000; tenth <= 10000; tenth++)
    printf "%s{\"height_km\": %.1f, \"kg_per_m3\": %.6e}\n", rows++ ? "," : "", tenth / 10,
      1e-11 * exp((3500 - tenth) / 500)
  print "]}"
}' > busy.json
"$PROGRAM" busy.json --until 2037-01-01 > out
"$PROGRAM" busy.json --until 2037-01-01 --lift-ahead > ahead
for report in out ahead; do
  awk '
    /^In / { previous = "" }
    $2 ~ /Z$/ {
      burns++
      is_forbidden = substr($2, 9, 2) + 0 <= 28 && substr($2, 15, 2) + 0 < 40
      if (is_forbidden || $2 <= previous || $NF < 5) { print "breaks a rule: " $0; broken = 1 }
      previous = $2
    }
    END { exit broken || burns < 5000 || burns % 2 }
  ' $report
done
[ "$(grep -c '^Pair [0-9]* is early' ahead)" -gt 1000 ]
