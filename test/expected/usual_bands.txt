band        weeks  weeks  fuel kg  fuel kg             over-  out of           out of
W/cm²        mean  worst     mean    worst  finished  heated    fuel  crashed    time
0.03:0.12   0.069  0.069     10.7     10.7      100%       0       0        0       0
0.06:0.12   0.069  0.069     10.7     10.7      100%       0       0        0       0
0.045:0.18  0.058  0.058     10.7     10.7      100%       0       0        0       0
0.09:0.18   0.058  0.058     10.7     10.7      100%       0       0        0       0
0.06:0.24   0.058  0.058     10.7     10.7      100%       0       0        0       0
0.12:0.24   0.058  0.058     11.0     11.0      100%       0       0        0       0
0.075:0.3   0.058  0.058     10.7     10.7      100%       0       0        0       0
0.15:0.3    0.046  0.046     11.2     11.2      100%       0       0        0       0
0.09:0.36   0.058  0.058     10.7     10.7      100%       0       0        0       0
0.18:0.36   0.046  0.046     11.7     11.7      100%       0       0        0       0
0.105:0.42  0.058  0.058     10.7     10.7      100%       0       0        0       0
0.21:0.42   0.046  0.046     11.8     11.8      100%       0       0        0       0
0.12:0.48   0.046  0.046     11.3     11.3      100%       0       0        0       0
0.24:0.48   0.046  0.046     12.0     12.0      100%       0       0        0       0  recommended

Recommended: keep each pass's peak heating from 0.24 to 0.48 W/cm².
That takes 0.046 weeks and 12.0 kg of fuel on average.
It failed in 0 of 1,000 campaigns, and 1% may fail.

How low to dip, in km, if the air is at its median:
apoapsis  no higher than  no lower than  fails below
     730            99.0           94.3         92.8
     680            98.9           94.3         92.8
     634            98.9           94.2         92.8
     590            98.9           94.2         92.8
     550            98.9           94.3         92.8
The failures were counted for a first pass at 104 km. Don't start lower without a new run.
