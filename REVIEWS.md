# Reviews

## 2027-01-08, at fb2bb12
**No bug found.** All of this was run on the built command.

### What was tried
- **An independent model,** in F64 by Runge-Kutta, on 2,500 missions with no scatter, half of them
  with a walk-out. All but 56 had the same ending, and numbers within 1% and rounding. A dozen of
  those were looked into. Two differ by a few laps. Ten are on a knife's edge, and come and go as
  the density or the area moves by 0.3%, as when a walk-out lifts the periapsis out of the air.
- The same model on `examples/low_orbit.json` with its scatter, and on campaigns of up to 570 weeks.
  The failure shares and the means agreed.
- **The altitudes** of over 4,000 reports, flown by that model. None inside the air overheated,
  crashed or fell short of the lifetime by more than 0.4%, and none was needlessly high.
- **Estimates against full flights** in 3,000 studies of the usual bands with a current band. The
  numbers and the advice were the same, and so were the bands' numbers without `--current`.
- **14,600 missions with odd numbers,** many at the ends of their ranges: no panic, NaN or hang.
- **Odd input:** `--worth`, `--current` and `--allow` at their edges and in other spellings. JSON
  that's cut short, doubled or nested, or has a repeated name, a null, -0 or a byte order mark. A
  link, a folder, the report piped back in, a full disk and one core.
- **Size:** 15 million campaigns took 12 s. 3,000 bands that tie or nearly tie took 3 s.

### For the owner to decide
These follow README.md and NOTES.md, but could hurt a team. They're on `examples/orbiter.json`
unless another is named.
1. **The advice can go over the heating limit, with no warning.** With `pass_scatter` 0.03 and
   `-b 0.2:0.7`, it says to keep the heating "from 0.2 to 0.7 W/cm²", and the panels take 0.6.
2. **"No lower than" can be the very edge of failure.** In that report it equals "fails below" in
   every row. It can with a cool band too, near a low target: a target of 250 km with
   `-b 0.045:0.18 --allow 60` gives 105.6 for both, and nothing says that a crash set it.
3. **The altitudes are for the starting mass, and the report doesn't say so.** For
   `examples/low_orbit.json` it gives "fails below" 100.2 at 300 km. A pass there crashes once 5 kg
   of fuel are gone, and the safe altitude is then 100.3.
4. **Chance can force a change of band, whatever `--worth` is.** `--current 0.077:0.308 --worth 100`
   fails in about 0.9% of campaigns. Of seeds 1 to 8, seven say to stay, but seed 3 sees 1.08% and
   says to change. That line doesn't give the reason, though the row says "too risky". See NOTES.md's
   first question.
5. **When no band will do, only its row says that the current one is unsafe,** as with
   `-b 0.15:0.3 --current 0.09:0.36`. See NOTES.md's second question.
6. **The advice doesn't say that the minimum lifetime was missed.** `examples/low_orbit.json` asks
   for 48 hours, and the recommended band's worst is 8.9. Only the table shows it.
