# Reviews

## 2027-01-07, at b825c73
One bug, of speed. No wrong figure or panic was found. Each input below is examples/imager.json with
the changes that are named. An orbit is its perigee x apogee, and a band is its floor to its ceiling.

### What was tried
- 6,500 random missions from 135 to 1,500 km, each with and without an aim, with closures and
  `--lift-ahead` at random. On 1,500 of them, the printed burns were checked for time order, forbidden
  periods, the reserve, the fuel's sums and the rocket equation. None broke a rule.
- 15 schedules, replayed in a separate Runge-Kutta integrator. Lifts landed where they should. Reentry
  fell on the same day in 14, and two days off in one that has 1,276 pairs.
- 300 missions without an aim, against the build from before there was one: identical output.
- Aims at and past both edges, extreme engines, the years 0, 1969 and 9999, leap seconds, repeated and
  misplaced members, a file that's cut short, doubled or linked, the program's own output, and a full
  disk. Also whole centuries near 63.4°, and up to 275,000 forbidden periods.

### Bug: `--lift-ahead` takes minutes on a long list of forbidden periods
- **Input.** Orbit 550 x 555 at 97.6°, band 550 to 570, and `fuel_kg` 30. Burns are forbidden in each
  eclipse and each imaging pass for 25 years: in every 5,740 s from the start, seconds 0 to 2,100 and
  3,000 to 3,600. That's 274,892 periods. Run it with `--until 2052-03-01 --lift-ahead`.
- **Right answer.** About 10 s. It takes 5.3 s without the option, whose look ahead only flies each
  revolution once more. README.md warns of "more" than twice as long, but not of 18 times.
- **What it did.** 96 s, against 19 s for the first 12 years. With the eclipses alone and `aim_km` 560,
  25 years take 50 s and 50 years take 206 s. So twice the mission takes four times as long.

### For the owner to decide
The first two can lose a craft or its fuel. README.md, NOTES.md or the ticket allows for all of them.
1. **A low aim can lose a craft that a larger pair would save.** Orbit 200 x 200, band 150 to 350,
   `aim_km` 160, `fuel_kg` 60, nothing forbidden. In normal air there are no burns, and it reenters on
   2027-03-02 with a full tank. With `aim_km` 170, the same revolution gets a larger pair, and it's still
   up on April 1. Should a larger pair be tried when the craft would reenter during the usual one? This
   was only seen with floors under 200 km.
2. **A larger pair can pass the aim by 100 km.** Orbit 260 x 270, band 250 to 450, `aim_km` 251,
   `fuel_kg` 20, nothing forbidden. Dense air is lifted to 350 km, on 4.6 kg, and no line says why. The
   example with band 390 to 600 and `aim_km` 390.02 spends 2.2 of its 3 kg on one lift to 442 km.
   Should the search head for the aim, and not for the middle of the band?
3. **A small overshoot moves every lift far from the aim, and the report blames drift.** Orbit
   400 x 400 at 0°, band 400 to 600, `fuel_kg` 20. `aim_km` 599 is lifted to 599.44 km, but 600 is lifted
   to 580.40, with "The average drifts up between burns".
4. **An aim in the middle of a narrow band can lose the floor** (the open question in NOTES.md). A climb
   of 60 km is enough: orbit 500 x 500 at 0°, band 550 to 550.2, `aim_km` 550.1, `fuel_kg` 20, nothing
   forbidden. Later lifts wait for 549.94 km, though without the aim there's no headroom. The report
   says that lifts stay 0.16 km clear of the ceiling, but the first lands 0.04 km under it.
5. **The lowest average can read 5 km too high.** Orbit 200 x 200, band 200 to 220, `fuel_kg` 60, and
   burns forbidden from the start to 04:25 that day, with `--lift-ahead`. In dense air "the average sinks
   to 198.40 km". It's really about 193 km by then, as a period that ends at 06:00 shows. No average is
   taken in a wait's last three hours.
6. **A burn before `--until` can go unlisted.** End the example's period at 2027-04-19T23:30:00Z, and
   give `--until 2027-04-20`. Normal air says "No burns." and 4 kg left, though a burn of 0.42 kg falls at
   23:30:01 on the 19th. Should the report mention a pair that the end cuts in two?

### What's called proved
Two slips were planted in a copy, and every claim still held. One sent early pairs to the wrong height,
by ignoring headroom. The other put the air table's top 100 km too high. README.md now says that an
early pair's size, and finding the table's ends, are only tested.
