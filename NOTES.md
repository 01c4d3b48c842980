# Notes

## Open questions about the spec
- **What counts as a failure?** Every campaign that doesn't finish, and not only one that overheats.
- **Which of the allowed bands is best?** The one whose finished campaigns take the fewest weeks on
  average. Fuel breaks a tie, and then the order in which the bands were given.
- **Is the failure share the one that was seen, or the true one?** The one that was seen, in the
  campaigns that were flown.
- **What if one pass both overheats the craft and brings it down?** It has crashed.

## Rules that must always hold
1. Each campaign ends as exactly one of finished, overheated, out of fuel, crashed or out of time,
   and is counted once.
2. A campaign that has ended never changes again.
3. A band that fails more often than we allow is never recommended.
4. A campaign that's called finished reached its orbit in time, on the fuel that it had, and its
   panels were never over their limit.
5. A single pass agrees with a plain integrator, within tolerance.
6. The same mission and seed give the same answer, and every band meets the same atmospheres. A
   campaign doesn't depend on its lane, its neighbors or the number of cores.
