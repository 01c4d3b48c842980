# Notes

## Open questions about the spec
- **What counts as a failure?** Every campaign that doesn't finish, and not only one that overheats.
- **Which of the allowed bands is best?** The one whose finished campaigns take the fewest weeks on
  average. Fuel breaks a tie, and then the order in which the bands were given.
- **Is the failure share the one that was seen, or the true one?** The one that was seen, in the
  campaigns that were flown. If the true share could be over the allowed one (Wilson's bound, at
  95%), the band is still recommended, with a warning.
- **Is the answer a band or an altitude?** A band, which is what the craft steers by. The report
  also turns it into altitudes for the median air, at five sizes of orbit.
- **What if one pass both overheats the craft and brings it down?** It has crashed.
- **May a band that goes over the heating limit be recommended?** Yes, if few enough of its campaigns
  fail. The advice names the whole band, but its altitudes stop at the limit.
- **Must the answer be exactly that of flying every campaign in full?** Nearly all are only
  estimated, within bounds that are tested and not proved. So a rare campaign that's just at a limit
  could be counted under another ending. Flying all in full would take about seven times as long.

## Rules that must always hold
1. Each campaign ends as exactly one of finished, overheated, out of fuel, crashed or out of time,
   and is counted once.
2. A campaign that has ended never changes again.
3. A band that fails more often than we allow is never recommended.
4. A campaign that's called finished reached its orbit in time, on the fuel that it had, and its
   panels were never over their limit.
5. A single pass agrees with a plain integrator, within tolerance.
6. The same mission and seed give the same answer, and every band meets the same atmospheres. A
   campaign doesn't depend on its lane, its neighbors or the number of cores.
7. The report is the one that flying every campaign in full would give. So a change to the rules in
   src/campaign.stet needs the same change in src/quick_campaign.stet, and one to the arithmetic in
   src/pass.stet needs the bounds in src/quick_pass.stet to be checked again.

## Other rules
- A band's weeks and fuel cover only its campaigns that finished, and the fuel includes the last
  burn. A band with no finished campaign is never recommended, even if 100% may fail.
- A share that equals the allowed one is allowed. So is heating that's exactly at the limit, and
  heating on a band's edge is inside it.
- The deadline is only checked at an apoapsis, so a lap that began in time can still overheat or
  crash.
- A correction never lifts the periapsis above the top of the air.
- The usual bands have tops at 20%, 30% and so on up to 80% of the heating limit, and bottoms at a
  quarter and a half of each top, rounded to three digits. A band that's given may go over the limit.
- The altitudes in the report are for the craft's starting mass, and are rounded up to a tenth of a
  km. None that's inside the air is low enough to crash or overheat in the median air. Each is for
  the apoapsis beside it, which is rounded to a km, and never into the air.
- More than 2^56 campaigns are refused as bad input.
- A mission is refused if it has an unknown name, starts with its periapsis outside the air, or has
  a target that's inside the air or isn't below its start. So is a number outside the wide ranges in
  src/mission.stet and src/air.stet, which keep the arithmetic within an F32.
