# Reviews

## 2027-01-08, at fb2bb12
**No bug found.** All of this was run on the built command.

### What was tried
- **An independent model,** in F64 by Runge-Kutta, on 2,500 missions with no scatter, half of them
  with a walk-out. All but 56 had the same ending, and numbers within 1% and rounding. A dozen of
  those were looked into. Two differ by a few laps. Ten are on a knife's edge, and come and go as
  the density or the area moves by 0.3%, as when a walk-out lifts the periapsis out of the air.
- The same model on `examples/low_orbit.json` with its scatter, and on campaigns of up to 570 weeks.
  The failure shares and the means agreed.
- **The altitudes** of over 4,000 reports, flown by that model. None inside the air overheated,
  crashed or fell short of the lifetime by more than 0.4%, and none was needlessly high.
- **Estimates against full flights** in 3,000 studies of the usual bands with a current band. The
  numbers and the advice were the same, and so were the bands' numbers without `--current`.
- **14,600 missions with odd numbers,** many at the ends of their ranges: no panic, NaN or hang.
- **Odd input:** `--worth`, `--current` and `--allow` at their edges and in other spellings. JSON
  that's cut short, doubled or nested, or has a repeated name, a null, -0 or a byte order mark. A
  link, a folder, the report piped back in, a full disk and one core.
- **Size:** 15 million campaigns took 12 s. 3,000 bands that tie or nearly tie took 3 s.

### For the owner to decide
These follow README.md and NOTES.md, but could hurt a team. They're on `examples/orbiter.json`
unless another is named.
1. **The advice can go over the heating limit, with no warning.** With `pass_scatter` 0.03 and
   `-b 0.2:0.7`, it says to keep the heating "from 0.2 to 0.7 W/cm²", and the panels take 0.6.
2. **"No lower than" can be the very edge of failure.** In that report it equals "fails below" in
   every row. It can with a cool band too, near a low target: a target of 250 km with
   `-b 0.045:0.18 --allow 60` gives 105.6 for both, and nothing says that a crash set it.
3. **The altitudes are for the starting mass, and the report doesn't say so.** For
   `examples/low_orbit.json` it gives "fails below" 100.2 at 300 km. A pass there crashes once 5 kg
   of fuel are gone, and the safe altitude is then 100.3.
4. **Chance can force a change of band, whatever `--worth` is.** `--current 0.077:0.308 --worth 100`
   fails in about 0.9% of campaigns. Of seeds 1 to 8, seven say to stay, but seed 3 sees 1.08% and
   says to change. That line doesn't give the reason, though the row says "too risky". See NOTES.md's
   first question.
5. **When no band will do, only its row says that the current one is unsafe,** as with
   `-b 0.15:0.3 --current 0.09:0.36`. See NOTES.md's second question.
6. **The advice doesn't say that the minimum lifetime was missed.** `examples/low_orbit.json` asks
   for 48 hours, and the recommended band's worst is 8.9. Only the table shows it.

## 2027-01-08, at 9f71653
**No bug found.** This review looked where the one above didn't.

### What was tried
- **Estimates against full flights, lap by lap,** for 2 billion laps of 280,000 missions. They had
  air that hardly changes or is very wild, very long and very short campaigns, apoapses up to
  500,000 km, passes near the top of the air, and tiny or huge burns. No bound was passed. In
  10 million more campaigns, every estimate that was sure had its full flight's ending.
- **A million single passes,** from gentle ones to crashes, against the project's plain integrator.
  All were within its tolerance.
- **Other builds,** on 2,100 studies with repeated and nearly tied bands, and `-n` on either side of
  a row of lanes or a batch. The report was the same without AVX-512, before `--current` was added,
  with every campaign flown in full, and in a development build (tried for `-n` under 100).
- **The random air's tails,** against overheating shares that can be worked out exactly, for up to
  1,000 passes, with persistence and with a campaign's scatter. 16 runs of 2 million campaigns agreed.
- **Slow missions:** campaigns of up to 700 weeks took 7 s, and a minimum of 1,000 hours took 6 s.
- **Odd input:** UTF-16, CRLF, escapes in names, odd file names, a slow pipe, closed standard input
  and output, repeated options, the extreme seeds, and bands at the ends of an F32.

### For the owner to decide
These follow README.md and NOTES.md, but could hurt a team. They're on `examples/orbiter.json`.
1. **The advice can name a band that the craft couldn't steer to, with no warning.** Set
   `pass_scatter` 0.15, `campaign_scatter` 0.05, `start_periapsis_km` 106 and `max_correction_km`
   0.01. It recommends 0.24:0.48, with 9 failures in 10,000, and says to dip to 99.5 to 104.4 km at
   first. But the campaigns were safe because they came down so slowly. From 102 km, 9.7% fail.
   With `max_correction_km` 0, all bands tie and the first is recommended: "no lower than" 109.2 km
   and 12.6 weeks, though every campaign flew from 106 km. From 110 km it takes 22.3 weeks.
2. **The first row of altitudes isn't safe to start at.** The example says 102.8 to 112.5 km, just
   under "It failed in 66 of 10,000". That count is for coming down from 125 km, and steering by the
   heating. With `-b 0.075:0.3`, a start at 108 km fails in 1.2%, and one at 102.8 km in 10%. The
   only hint is "if the air is at its median".
3. **Stronger panels can turn an answer into none.** With `heating_limit_w_cm2` 3, no band is
   recommended, since the usual bands rise with the limit and all fail too often. But `-b 0.075:0.3`
   fails in just 1 of 10,000. The refusal doesn't suggest trying cooler bands.
