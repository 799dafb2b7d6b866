# Reviews

## 2027-01-07, at b825c73
One bug, of speed. No wrong figure or panic was found. Each input below is examples/imager.json with
the changes that are named. An orbit is its perigee x apogee, and a band is its floor to its ceiling.

### What was tried
- 6,500 random missions from 135 to 1,500 km, each with and without an aim, with closures and
  `--lift-ahead` at random. On 1,500 of them, the printed burns were checked for time order, forbidden
  periods, the reserve, the fuel's sums and the rocket equation. None broke a rule.
- 15 schedules, replayed in a separate Runge-Kutta integrator. Lifts landed where they should. Reentry
  fell on the same day in 14, and two days off in one that has 1,276 pairs.
- 300 missions without an aim, against the build from before there was one: identical output.
- Aims at and past both edges, extreme engines, the years 0, 1969 and 9999, leap seconds, repeated and
  misplaced members, a file that's cut short, doubled or linked, the program's own output, and a full
  disk. Also whole centuries near 63.4°, and up to 275,000 forbidden periods.

### Bug: `--lift-ahead` takes minutes on a long list of forbidden periods
- **Input.** Orbit 550 x 555 at 97.6°, band 550 to 570, and `fuel_kg` 30. Burns are forbidden in each
  eclipse and each imaging pass for 25 years: in every 5,740 s from the start, seconds 0 to 2,100 and
  3,000 to 3,600. That's 274,892 periods. Run it with `--until 2052-03-01 --lift-ahead`.
- **Right answer.** About 10 s. It takes 5.3 s without the option, whose look ahead only flies each
  revolution once more. README.md warns of "more" than twice as long, but not of 18 times.
- **What it did.** 96 s, against 19 s for the first 12 years. With the eclipses alone and `aim_km` 560,
  25 years take 50 s and 50 years take 206 s. So twice the mission takes four times as long.

### For the owner to decide
The first two can lose a craft or its fuel. README.md, NOTES.md or the ticket allows for all of them.
1. **A low aim can lose a craft that a larger pair would save.** Orbit 200 x 200, band 150 to 350,
   `aim_km` 160, `fuel_kg` 60, nothing forbidden. In normal air there are no burns, and it reenters on
   2027-03-02 with a full tank. With `aim_km` 170, the same revolution gets a larger pair, and it's still
   up on April 1. Should a larger pair be tried when the craft would reenter during the usual one? This
   was only seen with floors under 200 km.
2. **A larger pair can pass the aim by 100 km.** Orbit 260 x 270, band 250 to 450, `aim_km` 251,
   `fuel_kg` 20, nothing forbidden. Dense air is lifted to 350 km, on 4.6 kg, and no line says why. The
   example with band 390 to 600 and `aim_km` 390.02 spends 2.2 of its 3 kg on one lift to 442 km.
   Should the search head for the aim, and not for the middle of the band?
3. **A small overshoot moves every lift far from the aim, and the report blames drift.** Orbit
   400 x 400 at 0°, band 400 to 600, `fuel_kg` 20. `aim_km` 599 is lifted to 599.44 km, but 600 is lifted
   to 580.40, with "The average drifts up between burns".
4. **An aim in the middle of a narrow band can lose the floor** (the open question in NOTES.md). A climb
   of 60 km is enough: orbit 500 x 500 at 0°, band 550 to 550.2, `aim_km` 550.1, `fuel_kg` 20, nothing
   forbidden. Later lifts wait for 549.94 km, though without the aim there's no headroom. The report
   says that lifts stay 0.16 km clear of the ceiling, but the first lands 0.04 km under it.
5. **The lowest average can read 5 km too high.** Orbit 200 x 200, band 200 to 220, `fuel_kg` 60, and
   burns forbidden from the start to 04:25 that day, with `--lift-ahead`. In dense air "the average sinks
   to 198.40 km". It's really about 193 km by then, as a period that ends at 06:00 shows. No average is
   taken in a wait's last three hours.
6. **A burn before `--until` can go unlisted.** End the example's period at 2027-04-19T23:30:00Z, and
   give `--until 2027-04-20`. Normal air says "No burns." and 4 kg left, though a burn of 0.42 kg falls at
   23:30:01 on the 19th. Should the report mention a pair that the end cuts in two?

### What's called proved
Two slips were planted in a copy, and every claim still held. One sent early pairs to the wrong height,
by ignoring headroom. The other put the air table's top 100 km too high. README.md now says that an
early pair's size, and finding the table's ends, are only tested.

## 2027-01-07, at ca0db90 (a second review of the same code)
One more bug, again of speed. No wrong figure or panic was found. Inputs are written as above.

### What was tried
- 3,000 random missions, each with and without `--lift-ahead`. About half were oval orbits, with apogees
  up to 2,000 km. They took in backward orbits, craft of 1 kg to 100 t, air from 0.05 to 20 times the
  table's, reentry down to the ground, and burns in office hours only. All ran to the end.
- 1,000 more, changed in ways that shouldn't matter: periods split, repeated and shuffled, the air's rows
  shuffled, equal density factors, and an earlier `--until` (in cases with no headroom). No answer changed.
  Turning the ascending node changed one count of pairs, from 87 to 86, in very thick air.
- 204 schedules for oval orbits, replayed in a separate Runge-Kutta integrator with exact heights. None of
  the first five lifts landed over 0.1 km above the ceiling, and 200 agree on the day of reentry, or that
  there's none. Schedules in very thick air part ways later. That's no fault of the arithmetic: in six
  such replays, 0.3% more or less drag moved the orbit by 100 km or more, or brought it down.
- 300 years with no air, on four round and oval orbits. The average's range grew by 10 m at most.
- A century with 174,098 pairs in one case: 23 s and 182 MB.
- Times with offsets and fractions, numbers in odd forms, a byte order mark, UTF-16, deep nesting, options
  in any order, odd file names, pipes, closed streams, one core and another time zone. The 24 given cases pass.

### Bug: a long list of forbidden periods takes minutes without `--lift-ahead` too
The first review's input is quick without the option. These aren't, so try them on any cure for that bug.
- **Input.** Orbit 700 x 705 at 98.2°, band 710 to 720. Burns are only allowed in one ten-minute ground
  contact an orbit: in every 5,940 s from the start until a day past the end, seconds 600 to 5,939 are
  forbidden. For 50 years that's 265,659 periods. Run it with `--until 2077-03-01`.
- **Right answer.** About 7 s. With one period that covers the whole mission, it flies the same unlifted
  orbit in 6.4 s. README.md gives a quarter of a second a year, and only warns of long lists under
  `--lift-ahead`.
- **What it did.** 167 s, against 44 s for 25 years and 11 s for 12. So twice the mission takes four times
  as long.
- **It also happens where pairs do fit.** Orbit 270 x 270 at 97°, band 270 to 270.1, `dry_mass_kg` 1000,
  `fuel_kg` 2000, `area_m2` 2, `specific_impulse_s` 320, and the first review's 25 years of eclipses and
  imaging passes. That takes 31 s, against 4.6 s with nothing forbidden.

### For the owner to decide
The six questions above still stand. The rules in README.md and NOTES.md allow for both of these.

7. **Short windows can lose a craft, and the report doesn't say why.** Allow burns only in the first 40
   minutes of each day, for 400 days. A pair's burns are 46 minutes apart, so none fits. Every case says
   "No burns." and reenters with a full tank, normal air on 2027-08-18. With 50 minutes a day, each gets five
   pairs. Only `--lift-ahead` mentions a wait. Should a lift that never finds a start always get a line? And
   may a second burn come some whole orbits later, in another window?
8. **`--lift-ahead` can leave the orbit lower.** Orbit 220 x 220, band 220 to 221, `fuel_kg` 60, burns
   forbidden from 2027-03-02T04:00:00Z for 24 hours, and `--until 2027-03-21`. Dense air sinks to 189.17 km
   without the option, and to 188.45 km with it. Of 9,000 random cases, 28 sank lower, the worst by 7.6 km,
   and one reentered four days sooner. Should README.md warn of that?
