band       weeks  weeks  fuel kg  fuel kg             over-  out of           out of
W/cm²       mean  worst     mean    worst  finished  heated    fuel  crashed    time
0.075:0.3    1.5    1.5     11.2     11.2      100%       0       0        0       0
0.15:0.4   0.991  0.991     11.9     11.9      100%       0       0        0       0
0.025:0.1    2.3    2.3     10.6     10.6      100%       0       0        0       0  recommended

Stay with the current band.
Recommended: keep each pass's peak heating from 0.025 to 0.1 W/cm².
That takes 2.3 weeks and 10.6 kg of fuel on average.
It failed in 0 of 1,000 campaigns, and 1% may fail.

How low to dip, in km, if the air is at its median:
apoapsis  no higher than  no lower than  fails below
    3250           116.6          107.0         94.5
    2015           115.8          106.2         93.7
    1249           115.2          105.5         93.1
     774           114.7          105.1         92.8
     480           114.3          104.8         92.9
The failures were counted for a first pass at 110 km. Don't start lower without a new run.
