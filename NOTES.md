# Notes

## Open questions about the spec
- **May a last pair change the pairs before it?** They're meant to be planned as if there were no
  last pair. But if the average would drift over the ceiling after it, rule 7 wins. The case gets
  headroom, which holds for its whole forecast, so earlier lifts are smaller too.
- **Should the orbit be lifted early, ahead of a long forbidden period?** The spec lifts it "when it
  sinks", so a lift is only ever put off. The orbit can then sink well below the band, or reenter
  with fuel aboard.

## Rules that must always hold
1. Ordinary wobble never triggers a burn. Only a whole revolution's average below the band does.
2. A pair of burns starts only if there's fuel for both, and the reserve is never touched.
3. Burns are listed in time order.
4. No burn falls in a forbidden period.
5. The fuel that's left is what was loaded, less what the listed burns used.
6. Only air brings the orbit down. The arithmetic doesn't, however long the forecast.
7. A lift never takes the average altitude over the top of the band, at once or by a later drift,
   even to save the craft. So where one revolution loses tens of kilometers, the craft can reenter
   with fuel aboard.
8. A sunken orbit gets its lift at the first second that's allowed, but for the exceptions below.
9. The fuel is never said to have run out while what's above the reserve would pay for a lift that's
   due, or for 10 m of it. It runs out at the first lift for which it would pay for neither, and no
   burn comes after that.
10. A burn's fuel is worked from the mass that the craft has by then.
11. A last pair is paid for in full without touching the reserve, and neither of its burns is in a
    forbidden period.

## Other rules
- Engine efficiency is the specific impulse, in seconds, and a burn is an instant. That suits a
  chemical engine, and not an ion engine.
- Thin and dense air are half and twice the table's density, unless the mission says otherwise.
- A revolution runs for one swing of the altitude, from wherever the craft is. Averaging starts
  afresh after a pair's second burn, so no average includes a burn. None is taken during a pair's
  wait either, so the orbit can sink for up to three hours more than the lowest average shows.
- The orbit dips under the floor before each lift, since that's what triggers it. With nothing
  forbidden, the dip is up to what one revolution loses, which in thick air is kilometers.
- The search for a larger pair first adds what the usual one lacks to reach the middle of the band. It
  adds at most twice that, and makes up to 30 tries, halving its range each time. If none reaches the
  band, the usual pair is flown.
- The floor gives way before the ceiling, and headroom holds for a case's whole forecast. With no burn
  at all, the average drifts up and down as the perigee turns: by about 15 m on a round orbit, 200 m
  on a very oval one, and 16 km over decades on such an orbit near 63.4°. That can put the first lift
  off for years, or for good, while the unlifted orbit drifts over the ceiling anyway.
- If an average would pass the ceiling at any time after a lift, that case is planned again from the
  start, with headroom under the ceiling. That's a tenth of the band's width or 10 m, whichever is
  more, doubled until it's enough. Headroom beyond half the width also puts lifts off until the
  average is that much further down. So a later `--until` can change such a mission's earlier burns.
- A case that has headroom and lists no pair says that no lift is made, and doesn't give the headroom.
- A forbidden period may lie between the two burns of a pair. Periods may overlap, in any order.
- A pair waits up to three hours for a forbidden period. After that it's planned again, from a newer
  average.
- A last pair climbs as high as the fuel allows, to within a millimeter. It waits, is planned again and
  is listed like any other pair, but is never swapped for a larger one.
- The fuel can run out during a forbidden period, but only if it wouldn't pay for 10 m.
- A pair isn't started if the craft would reenter before its second burn, and isn't listed if its
  second burn is past the end of the forecast.
- Burns fall on whole seconds, and the mission's times are rounded down to one. Leap seconds are
  ignored. Reentry is looked for once a minute.
- A burn's fuel is rounded up to the milligram.
- An orbit above the band is left to sink into it.
- The air table must reach the perigee, the ceiling and the apogee, or 1,000 km in place of an apogee
  that's higher. A refusal names the greatest of these heights.
- The air's rows may come in any order, but no height may repeat, and density may not rise with
  height. It falls exponentially between rows, and goes on falling above the table as it did over its
  last halving: from the highest row that's at least twice as dense as the top one, or else from the
  lowest.
- The perigee and the band must be above the reentry altitude. A member that the mission file
  doesn't have is an error, so that a misspelled one can't go unnoticed.
- No forecast goes past the start of 9999-12-31.
