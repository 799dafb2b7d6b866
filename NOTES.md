# Notes

## Open questions about the spec
- **Should the last of the fuel buy a smaller lift?** The spec says that a pair starts only if
  there's fuel for both burns. So the first pair that can't be paid for in full ends the upkeep, and
  that is when "the fuel runs out". Up to one pair's worth is left over, besides the reserve.
- **Should the orbit be lifted early, ahead of a long forbidden period?** The spec lifts it "when it
  sinks", so a lift is only ever put off. The orbit can then sink well below the band, or reenter
  with fuel aboard.
- **Is "engine efficiency" the specific impulse?** It's taken to be, in seconds. The spec gives no
  thrust, so a burn is an instant. That suits a chemical engine, and not an ion engine.
- **How thin is thin, and how dense is dense?** Half and twice the table's density, unless the
  mission says otherwise.

## Rules that must always hold
1. Ordinary wobble never triggers a burn. Only a whole revolution's average below the band does.
2. A pair of burns starts only if there's fuel for both, and the reserve is never touched.
3. Burns are listed in time order.
4. No burn falls in a forbidden period.
5. The fuel that's left is what was loaded, less what the listed burns used.
6. Only air brings the orbit down. The arithmetic doesn't, however long the forecast.
7. A lift never takes the average altitude over the top of the band.
