band       weeks  weeks  fuel kg  fuel kg             over-  out of           out of
W/cm²       mean  worst     mean    worst  finished  heated    fuel  crashed    time
0.075:0.3    1.4    1.4     11.2     11.2      100%       0       0        0       0
0.15:0.4   0.954  0.954     11.9     11.9      100%       0       0        0       0  recommended

Stay with the current band.
Recommended: keep each pass's peak heating from 0.15 to 0.4 W/cm².
That takes 0.954 weeks and 11.9 kg of fuel on average.
It failed in 0 of 1,000 campaigns, and 1% may fail.

How low to dip, in km, if the air is at its median:
apoapsis  no higher than  no lower than  fails below
    3150           104.1           97.2         94.4
    1947           103.3           96.5         93.7
    1204           102.7           95.9         93.1
     744           102.2           95.5         92.8
     460           102.0           95.5         93.0
The failures were counted for a first pass at 110 km. Don't start lower without a new run.
