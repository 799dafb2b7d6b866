#!/bin/sh
# Runs the built program, $PROGRAM, on an oval orbit whose perigee stands still. Its average climbs
# by about 3 km in these 20 years with no burn, which is more than an ordinary lift leaves room for.
set -eu

cat > oval.json <<'END'
{
  "start": "2027-03-01T00:00:00Z",
  "orbit": {"perigee_km": 500, "apogee_km": 1900, "inclination_deg": 63.43,
    "argument_of_perigee_deg": 135},
  "craft": {"dry_mass_kg": 150, "fuel_kg": 4, "reserve_kg": 1, "area_m2": 1.5,
    "specific_impulse_s": 220},
  "band": {"floor_km": 1244, "ceiling_km": 1254},
  "air": [{"height_km": 0, "kg_per_m3": 1e-30}, {"height_km": 2000, "kg_per_m3": 1e-30}]
}
END
sed 's/"ceiling_km": 1254/&, "aim_km": 1253/' oval.json > aimed.json
for mission in oval.json aimed.json; do
  "$PROGRAM" $mission --until 2047-03-01 > out
  [ "$(grep -c '^   1  2027-03-01T' out)" = 6 ]
  awk '/average altitude/ { seen++; if ($11 < 1250 || $11 > 1254) { print; broken = 1 } }
    END { exit broken || seen != 3 }' out
done
