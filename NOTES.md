# Notes

## Open questions about the spec
None.

## Rules that must always hold
1. Each campaign ends as exactly one of finished, overheated, out of fuel, crashed or out of time,
   and is counted once.
2. A campaign that has ended never changes again.
3. A band that fails more often than we allow is never recommended, even if it's the current one.
4. A campaign that's called finished reached its orbit in time, on the fuel that it had, and its
   panels were never over their limit.
5. A single pass agrees with a plain integrator, within tolerance.
6. The same mission and seed give the same answer, and every band meets the same atmospheres. A
   campaign doesn't depend on its lane, its neighbors or the number of cores.
7. The report is the one that flying every campaign in full would give. Campaigns may be estimated,
   but any known difference from full flights is a bug. So a change to the rules in
   src/campaign.stet needs the same change in src/quick_campaign.stet, or else the missions that it
   touches mustn't be estimated. One to the arithmetic in src/pass.stet needs the bounds in
   src/quick_pass.stet to be checked again.
8. Once a campaign's walk-out has begun, no burn of it ever lowers the periapsis.
9. No printed "no lower than" that's inside the air leaves less than the minimum lifetime in the
   median air.
10. With no minimum lifetime, or 0, the walk-out changes no answer and costs no time.
11. A saving of `--worth` weeks or less is never the reason for a change of band.
12. Naming a current band changes no band's numbers.
13. Without `--current`, the choice to stay or change alters no answer and costs no time.
14. A band that goes over the heating limit is never recommended without its warning.
15. The advice says that the current band is too risky exactly when its row does.

## Other rules
- Every campaign that doesn't finish is a failure, and not only one that overheats.
- The best of the allowed bands is the one whose finished campaigns take the fewest weeks on average.
  Fuel breaks a tie, and then the order in which the bands were given. It's the one that's
  recommended, unless skim stays with the current band.
- A band's failure share is the one that was seen, in the campaigns that were flown. If the true
  share could be over the allowed one (Wilson's bound, at 95%), the band is still recommended, with a
  warning.
- The answer is a band, which is what the craft steers by. The report also turns it into altitudes
  for the median air, at five sizes of orbit.
- A pass that both overheats the craft and brings it down is a crash.
- A band that goes over the heating limit may be recommended, if few enough of its campaigns fail.
  The advice names the whole band and warns of it, and its altitudes stop at the limit.
- A band's weeks and fuel cover only its campaigns that finished, and the fuel includes the last
  burn. A band with no finished campaign is never recommended, even if 100% may fail.
- A share that equals the allowed one is allowed. So is heating that's exactly at the limit, and
  heating on a band's edge is inside it.
- The deadline is only checked at an apoapsis, so a lap that began in time can still overheat or
  crash.
- A correction never lifts the periapsis above the top of the air.
- The usual bands have tops at 20%, 30% and so on up to 80% of the heating limit, and bottoms at a
  quarter and a half of each top, rounded to three digits. A band that's given may go over the limit.
- The altitudes in the report are for the craft's starting mass, and are rounded up to a tenth of a
  km. None that's inside the air is low enough to crash or overheat in the median air. Each is for
  the apoapsis beside it, which is rounded to a km, and never into the air.
- The last line gives `start_periapsis_km` as it was flown, which is to an F32's seven digits or so,
  with no exponent or trailing zeros.
- The campaign in the median air counts the pass whose lifetime begins the walk-out, and its last
  pass even if that fails. One that overheats is inside a band whose top is higher still. Exactly
  half inside gets no warning.
- The hint after a refusal may name the current band. It counts overheated and crashed apart, though
  both give "cooler".
- More than 2^56 campaigns are refused as bad input.
- A mission is refused if it has an unknown name, starts with its periapsis outside the air, or has
  a target that's inside the air or isn't below its start. So is a number outside the wide ranges in
  src/mission.stet and src/air.stet, which keep the arithmetic within an F32.

### The walk-out
- `plan.min_lifetime_hours` is 0 to 1,000, and anything else is bad input. 0 means no walk-out.
- The lifetime after a pass is the lap's time, times the new apoapsis's height above the top of the
  air, over how far the apoapsis fell. It's endless if the apoapsis didn't fall.
- The walk-out begins at the first apoapsis where the lifetime is under the minimum and the craft
  hasn't reached its target, and lasts until the campaign ends. Equal to the minimum isn't under it.
- From that apoapsis on, a burn lifts the periapsis by the largest of nothing, the band's usual
  correction, and half the scale height times ln(minimum / lifetime). `max_correction_km` and the top
  of the air limit it, and the last burn still goes to the top of the air.
- A short lifetime is no ending and no failure. The walk-out's time and fuel count like any other.
- With a minimum, the report gives each band's mean days of walk-out, counting 0 for a campaign that
  never began one, and its shortest lifetime after any pass, the last included. Both cover only
  finished campaigns. The line after any warnings gives the minimum, and says "hours" even for 1.
- "No lower than" also leaves the minimum lifetime. A row ends with `walk-out` where that raises the
  printed number, and "no higher than" is `-` where it would be printed as the lower of the two.

### The current band
- `--current` is written and checked like `-b`, and doesn't replace the usual bands. It's the first
  row that has the same two numbers, however they're spelled, or else a last row of its own.
- `--worth` is 0 to 100 weeks, and 1 by default. Anything else is bad input, and so is `--worth`
  without `--current`.
- skim stays with an allowed current band if the best band saves no more than `--worth`, going by
  the means of full flights before they're rounded. So it stays on a tie in weeks, even with
  `--worth 0` and against a band that takes less fuel. Otherwise it changes to the best band.
- A current band that's too risky, or that never finished, is changed from, even to a slower band.
- The line that says to stay or to change comes just before "Recommended:". If no band is
  recommended there's no such line, and the exit code is 1 as usual.
