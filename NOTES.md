# Notes

## Rules that must always hold
1. Only a whole revolution's average below the floor leads to a pair. Ordinary wobble never does, and nor
   does being under the aim. For an early pair, it's an average that the look ahead finds, and whose
   lift would have to wait without that pair.
2. Every pair, whether usual, larger, shrunken, last or early, keeps to three things:
   - It starts only if there's fuel for both burns without touching the reserve.
   - Neither burn falls in a forbidden period.
   - It never takes the average over the ceiling, at once or by a later drift, even to save the craft.
3. Burns are listed in time order.
4. A burn's fuel is worked from the mass that the craft has by then. The fuel that's left is what was
   loaded, less what the listed burns used.
5. Only air brings the orbit down. The arithmetic doesn't, however long the forecast.
6. A lift that's due gets its pair at the first second that's allowed, but for the three exceptions in
   README.md. Until the fuel runs out, it's followed by a listed pair, or by the line that says that no
   pair fits.
7. The fuel runs out at the first due lift for which what's above the reserve would pay for neither the
   usual pair nor a climb of 10 m. It never runs out sooner, even if an early pair spent the last of it,
   and no burn comes after that.
8. With `--lift-ahead`, a lift only has to wait if a pair was flown at or since the last chance before
   it, or there was no chance for 365 days. The one exception is a pair that isn't started because the
   craft would reenter before its second burn.

## Other rules

### The mission file
- A member that the mission file doesn't have is an error, so that a misspelled one can't go unnoticed.
- An `aim_km` of `null` is the same as none.
- The perigee and the band must be above the reentry altitude.
- Forbidden periods may overlap, in any order.
- The air's rows may come in any order, but no height may repeat, and density may not rise with height.
  The refusal of a table that's too short names the greatest height that it must reach.
- Density falls exponentially between rows. Above the table, it goes on falling as it did over its last
  halving: from the highest row that's at least twice as dense as the top one, or else from the lowest.

### The flight
- A revolution runs for one swing of the altitude, from wherever the craft is. Averaging starts afresh
  after a pair's second burn, so no average includes a burn.
- An orbit above the band is left to sink into it.
- Burns fall on whole seconds, and the mission's times are rounded down to one. Leap seconds are ignored.
  Reentry is looked for once a minute.
- A burn's fuel is rounded up to the milligram.
- `--until` must be after the start, and no forecast goes past the start of 9999-12-31.

### Pairs
- A forbidden period may lie between the two burns of a pair.
- A pair that would wait more than three hours is planned again, from a newer average.
- No pair of any kind is started if the craft would reenter before its second burn.
- A lift that's due goes to the aim even if that's a climb of less than 10 m.
- A last pair is flown even if it won't reach the band. Neither it nor an early pair is ever made larger
  or shrunk.
- The search for a larger pair first adds what the usual one lacks to reach the aim. It heads for the
  middle of the band instead if there's no aim, or the craft would reenter before the usual pair's second
  burn. It adds at most twice that much, and makes up to 30 tries, halving its range each time. The first
  that reaches the band ends it, even one that misses the aim. If none does, the usual pair is flown.
  Where one revolution loses tens of kilometers, the craft can then reenter with fuel aboard.
- In that search, a pair that comes down counts as leaving the average at the reentry altitude. But if the
  usual pair would get to its second burn, a try that wouldn't is taken as too large, as is one that's too
  dear or has no start.
- A shrunken pair's target is lowered by as much as the usual pair would pass the aim, and 10 m more. If
  it wouldn't climb, has no start within three hours or would miss the band, the usual one is flown, and
  headroom follows if that passes the real ceiling. So a band whose aim is within 10 m of its floor can
  lose that floor to one overshoot.

### Headroom
- Headroom is a tenth of the band's width or 10 m, whichever is more, doubled until it's enough. Any kind
  of pair can bring it about, by drift or by overshooting, and the report uses the same words for both.
- Headroom beyond half the band's width lowers the floor by the excess. That can put the first lift off
  for years, or for good, while the unlifted orbit drifts over the ceiling anyway.
- The lowered floor, ceiling and aim decide when a lift is due, what is a chance, and whether a pair is
  made larger or shrunk.
- With an aim, the revolution that the end of the forecast cuts through is held under the ceiling too, so
  that the last listed pair can't overshoot unseen.

### Lifting ahead
- The look ahead goes past `--until`, and takes in a revolution that ends exactly 365 days after the
  chance. It finds nothing if the craft would reenter or the fuel run out first.
- An early pair starts at once. It's flown even if it won't hold the band to the period's end.
- Whether a lift has to wait goes by its usual or last pair. A larger or shrunken pair in its place has
  its second burn at another time, so it may be put off with no line in the report, or start at once with
  one.

### The report
- Each early pair's line says when a lift would have had to wait without it.
- A wait's line gives the lowest average until the next pair, the fuel's running out, reentry or the
  forecast's end. The wait goes on even if the average drifts back into the band, and gets its line even
  if the end cuts its pair off.
- The line that says that no pair fits comes after any waits, and gives the end of the first revolution
  since the last listed pair that called for a lift. It ends "before reentry" or "before the forecast
  ends". An early pair that the end cuts in two doesn't bring it about.
- When the fuel runs out, the report gives what the usual pair would need.
- A case that has headroom and lists no pair says that no lift is made, and doesn't give the headroom.
