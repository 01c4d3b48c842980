# Notes

## Open questions about the spec
None.

## Rules that must always hold
1. Each campaign ends as exactly one of finished, overheated, out of fuel, crashed or out of time.
   It's counted once, and never changes again.
2. A campaign that's called finished reached its orbit in time, on the fuel that it had, and its
   panels were never over their limit.
3. Once a campaign's walk-out has begun, no burn of it ever lowers the periapsis.
4. A single pass agrees with a plain integrator, within tolerance.
5. The same mission and seed give the same answer, and every band meets the same atmospheres. A
   campaign doesn't depend on its lane, its neighbors or the number of cores, and naming a current
   band changes no band's numbers.
6. The report is the one that flying every campaign in full would give. Campaigns may be estimated,
   but any known difference from full flights is a bug. So a change to the rules in
   src/campaign.stet needs the same change in src/quick_campaign.stet, or else the missions that it
   touches mustn't be estimated. One to the arithmetic in src/pass.stet needs the bounds in
   src/quick_pass.stet to be checked again.
7. A band that fails more often than we allow is never recommended, even if it's the current one.
   The advice says that the current band is too risky exactly when its row does.
8. A saving of `--worth` weeks or less is never the reason for a change of band.
9. A band that goes over the heating limit is never recommended without its warning.
10. No printed "no lower than" that's inside the air leaves less than the minimum lifetime in the
    median air.

## Other rules
### Input
- A mission is refused if it has an unknown name, starts with its periapsis outside the air, or has
  a target that's inside the air or isn't below its start. So is a number outside the wide ranges in
  src/mission.stet and src/air.stet, which keep the arithmetic within an F32.
- More than 2^56 campaigns are refused as bad input.
- The usual bands have tops at 20%, 30% and so on up to 80% of the heating limit, and bottoms at a
  quarter and a half of each top, rounded to three digits.
- `--current` is checked like `-b`, and matches a row by its numbers, however they're spelled.

### Ties and edges
- A share that equals the allowed one is allowed. So is heating that's exactly at the limit. Heating
  on a band's edge is inside it, and a lifetime that equals the minimum isn't under it.
- skim stays with an allowed current band on a tie in weeks, even with `--worth 0` and against a
  band that takes less fuel.

### The report
- A band's weeks and fuel include any walk-out, and its fuel includes the last burn.
- A band is judged by the share of failures that was seen. The warning that its true share could be
  over the allowed one goes by Wilson's bound, at 95%.
- The campaign in the median air counts the pass whose lifetime begins the walk-out, and its last
  pass even if that fails. One that overheats is inside a band whose top is higher still. Exactly
  half inside gets no warning.
- The walk-out's line says "hours" even for 1.
- Each altitude is rounded up to a tenth of a km, and stops at the heating limit even if the band
  doesn't. None that's inside the air is low enough to crash or overheat in the median air. Each is
  for the apoapsis beside it, which is rounded to a km, and never into the air. `walk-out` and `-`
  go by the rounded numbers.
- The last line gives `start_periapsis_km` as it was flown, which is to an F32's seven digits or so,
  with no exponent or trailing zeros.
- The hint after a refusal may name the current band. It counts overheated and crashed apart, though
  both give "cooler".
