#!/bin/sh
# Runs the built program, $PROGRAM, with a forbidden period or two in every orbit. Each mission is
# timed against a like flight that needs few lookups. It's the processor's time, which a busy machine
# changes little. YEARS sets how long the missions are.
set -eu

years=${YEARS:-12}

# mission PERIGEE APOGEE INCLINATION FLOOR CEILING CRAFT CYCLE [FROM TO]...
# In every CYCLE seconds from the start, those from each FROM to its TO are forbidden.
mission() {
  echo "{\"start\": \"2027-03-01T00:00:00Z\","
  echo "\"orbit\": {\"perigee_km\": $1, \"apogee_km\": $2, \"inclination_deg\": $3},"
  echo "\"band\": {\"floor_km\": $4, \"ceiling_km\": $5}, \"craft\": {\"reserve_kg\": 1, $6},"
  cycle=$7
  shift 7
  awk -v years="$years" -v cycle="$cycle" -v spans="$*" '
    # Years are counted from March, so that a leap day comes last. That holds until 2100.
    function stamp(at,  day, year, month) {
      day = int(at / 86400) + 3 * 365  # since 2024-03-01
      year = int((4 * day + 3) / 1461)
      day -= int(1461 * year / 4)
      month = int((5 * day + 2) / 153)
      day -= int((153 * month + 2) / 5)
      return sprintf("%d-%02d-%02dT%02d:%02d:%02dZ", 2024 + year + (month > 9), (month + 2) % 12 + 1,
        day + 1, at % 86400 / 3600, at % 3600 / 60, at % 60)
    }
    BEGIN {
      count = split(spans, edge)
      print "\"forbidden\": ["
      for (at = 0; at < (years * 365.25 + 2) * 86400; at += cycle) for (i = 1; i < count; i += 2)
        printf "%s{\"from\": \"%s\", \"to\": \"%s\"}\n", periods++ ? "," : "",
          stamp(at + edge[i]), stamp(at + edge[i + 1])
      print "],"
    }'
  sed -n '/"air"/,$p' "$(dirname "$0")/../examples/imager.json"
}

# Runs a mission, saves its report in the file out, and prints the seconds that it took.
seconds() {
  ("$PROGRAM" "$@" --until $((2027 + years))-03-01 > out; times > spent)
  awk -F '[ms ]' 'NR == 2 { print 60 * $1 + $2 }' spent
}

# The aim is twice as long at most. The rest is room for noise.
expect_quick() {
  echo "$1: $2 s, against $3 s"
  awk -v long="$2" -v short="$3" 'BEGIN { exit !(long <= 3 * short) }' || failed=1
}

failed=0
imager='"dry_mass_kg": 150, "area_m2": 1.5, "specific_impulse_s": 220'
heavy='"dry_mass_kg": 1000, "fuel_kg": 2000, "area_m2": 2, "specific_impulse_s": 320'

# No pair fits in a ten-minute contact, so the flight is the same as under one long period.
mission 700 705 98.2 710 720 "$imager, \"fuel_kg\": 4" 5940 600 5939 > contacts.json
mission 700 705 98.2 710 720 "$imager, \"fuel_kg\": 4" 2000000000 0 2000000000 > closed.json
short=$(seconds closed.json)
mv out closed
long=$(seconds contacts.json)
cmp out closed
expect_quick "one contact an orbit" "$long" "$short"

mission 550 555 97.6 550 570 "$imager, \"fuel_kg\": 30" 5740 0 2100 3000 3600 > eclipses.json
short=$(seconds eclipses.json)
long=$(seconds eclipses.json --lift-ahead)
expect_quick "eclipses, with --lift-ahead" "$long" "$short"

mission 270 270 97 270 270.1 "$heavy" 5740 > free.json
mission 270 270 97 270 270.1 "$heavy" 5740 0 2100 3000 3600 > low.json
short=$(seconds free.json)
long=$(seconds low.json)
expect_quick "eclipses, with frequent lifts" "$long" "$short"

exit $failed
