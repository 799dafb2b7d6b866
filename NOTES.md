# Notes

## Rules that must always hold
1. Only a whole revolution's average below the floor leads to a pair. Ordinary wobble never does, and nor
   does being under the aim. For an early pair, it's an average that the look ahead finds, and whose
   lift would have to wait without that pair.
2. Every pair, whether usual, larger, shrunken, last or early, keeps to three things:
   - It starts only if there's fuel for both burns without touching the reserve.
   - Neither burn falls in a forbidden period.
   - It never takes the average over the ceiling, at once or by a later drift, even to save the craft.
3. Burns are listed in time order.
4. A burn's fuel is worked from the mass that the craft has by then. The fuel that's left is what was
   loaded, less what the listed burns used.
5. Only air brings the orbit down. The arithmetic doesn't, however long the forecast.
6. A lift that's due gets its pair at the first second that's allowed, but for the three exceptions in
   README.md. Until the fuel runs out, it's followed by a listed pair, or by the line that says that no
   pair fits.
7. The fuel runs out at the first due lift for which what's above the reserve would pay for neither the
   usual pair nor a climb of 10 m. It never runs out sooner, even if an early pair spent the last of it,
   and no burn comes after that.
8. With `--lift-ahead`, a lift only has to wait if a pair was flown at or since the last chance before
   it, or there was no chance for 365 days. The one exception is a pair that isn't started because the
   craft would reenter before its second burn.

## Other rules
- Engine efficiency is the specific impulse, in seconds, and a burn is an instant. That suits a
  chemical engine, and not an ion engine.
- Thin and dense air are half and twice the table's density, unless the mission says otherwise.
- A revolution runs for one swing of the altitude, from wherever the craft is. Averaging starts
  afresh after a pair's second burn, so no average includes a burn. None is taken during a pair's
  wait either, so the orbit can sink for up to three hours more than the lowest average shows.
- The orbit dips under the floor before each lift, since that's what triggers it. With nothing
  forbidden, the dip is up to what one revolution loses, which in thick air is kilometers.
- An `aim_km` of `null` is the same as none.
- A lift that's due goes to the aim even if that's a climb of less than 10 m.
- The search for a larger pair first adds what the usual one lacks to reach the aim. It heads for the
  middle of the band instead if there's no aim, or the craft would reenter before the usual pair's second
  burn. It adds at most twice that much, and makes up to 30 tries, halving its range each time. The first
  that reaches the band ends it. If none does, the usual pair is flown, if it gets to its second burn.
  The band and the aim are as headroom has lowered them.
- Where one revolution loses tens of kilometers, no pair may land in the band, and the craft can then
  reenter with fuel aboard.
- A pair that comes down counts as leaving the average at the reentry altitude. But if the usual pair
  would get to its second burn, a try that wouldn't is taken as too large, as is one that's too dear or
  has no start.
- With an aim, a due lift's usual pair is shrunk if it would put the next average over the ceiling, as
  headroom has lowered it. If the shrunken pair wouldn't climb, has no start within three hours or would
  miss the lowered band, the usual one is flown, and headroom follows if that passes the real ceiling. So
  a band whose aim is within 10 m of its floor can still lose that floor to one overshoot.
- The floor gives way before the ceiling, and headroom holds for a case's whole forecast. With no burn
  at all, the average drifts up and down as the perigee turns: by about 15 m on a round orbit, 200 m
  on a very oval one, and 16 km over decades on such an orbit near 63.4°. That can put the first lift
  off for years, or for good, while the unlifted orbit drifts over the ceiling anyway.
- If an average would pass the ceiling at any time after a lift, that case is planned again from the
  start, with headroom under the ceiling. That's a tenth of the band's width or 10 m, whichever is
  more, doubled until it's enough. Headroom beyond half the width also puts lifts off until the
  average is that much further down. So a later `--until` can change such a mission's earlier burns.
- With an aim, the revolution that the end of the forecast cuts through is held under the ceiling too,
  so that the last listed pair can't overshoot unseen.
- A last pair or an early pair can bring headroom about, and so change the pairs before it.
- A case that has headroom and lists no pair says that no lift is made, and doesn't give the headroom.
- A forbidden period may lie between the two burns of a pair. Periods may overlap, in any order.
- A pair waits up to three hours for a forbidden period. After that it's planned again, from a newer
  average.
- A last pair climbs as high as the fuel allows, to within a millimeter. It waits, is planned again and
  is listed like any other pair, but is never swapped for a larger or smaller one.
- The look ahead takes in a revolution that ends exactly 365 days after the chance.
- Whether a lift has to wait goes by its usual or last pair. A larger or shrunken pair in its place
  has its second burn at another time, so it may be put off with no line in the report, or start at once
  with one.
- A wait goes on until the next pair even if the average drifts back into the band. It gets its line
  even if the end of the forecast cuts that pair off.
- The line that says that no pair fits comes after any waits. Where headroom puts lifts off, a lift is
  only due under the lowered floor. An early pair that the end cuts in two doesn't bring the line about.
- The fuel can run out during a forbidden period, but only if it wouldn't pay for 10 m.
- No pair is started, early or due, if the craft would reenter before its second burn. A pair isn't
  listed if its second burn is past the end of the forecast.
- Burns fall on whole seconds, and the mission's times are rounded down to one. Leap seconds are
  ignored. Reentry is looked for once a minute.
- A burn's fuel is rounded up to the milligram.
- An orbit above the band is left to sink into it.
- The air table must reach the perigee, the ceiling and the apogee, or 1,000 km in place of an apogee
  that's higher. A refusal names the greatest of these heights.
- The air's rows may come in any order, but no height may repeat, and density may not rise with
  height. It falls exponentially between rows, and goes on falling above the table as it did over its
  last halving: from the highest row that's at least twice as dense as the top one, or else from the
  lowest.
- The perigee and the band must be above the reentry altitude. A member that the mission file
  doesn't have is an error, so that a misspelled one can't go unnoticed.
- No forecast goes past the start of 9999-12-31.
