band        weeks  weeks  fuel kg  fuel kg             over-  out of           out of
W/cm²        mean  worst     mean    worst  finished  heated    fuel  crashed    time
0.03:0.12    35.1   36.0     16.3     22.2    57.64%       0       0        0  42.36%  too risky
0.06:0.12    25.4   26.1     24.6     25.0     0.17%       0  99.83%        0       0  too risky
0.045:0.18   24.3   28.0     14.9     20.0      100%       0       0        0       0
0.09:0.18    17.3   18.5     23.3     25.0    88.28%   0.02%  11.70%        0       0  too risky
0.06:0.24    18.5   21.8     14.3     18.7    99.97%   0.03%       0   <0.01%       0
0.12:0.24    13.3   14.3     20.9     24.9    98.70%   1.28%  <0.01%    0.02%       0  too risky
0.075:0.3    15.1   17.8     13.9     17.9    99.27%   0.71%       0    0.02%       0  recommended
0.15:0.3     10.8   11.8     19.3     23.8    86.52%  13.33%       0    0.15%       0  too risky
0.09:0.36    12.8   15.2     13.8     17.8    94.94%   4.89%       0    0.17%       0  too risky
0.18:0.36     9.3   10.2     18.2     22.0    46.98%  52.62%       0    0.40%       0  too risky
0.105:0.42   11.2   13.8     13.6     17.4    79.40%  20.13%       0    0.47%       0  too risky
0.21:0.42     8.1    8.9     17.2     20.3     8.10%  91.65%       0    0.24%       0  too risky
0.12:0.48    10.0   11.9     13.5     16.5    48.73%  50.45%       0    0.82%       0  too risky
0.24:0.48     7.3    7.8     16.3     18.1     0.18%  99.81%       0   <0.01%       0  too risky

Recommended: keep each pass's peak heating from 0.075 to 0.3 W/cm².
That takes 15.1 weeks and 13.9 kg of fuel on average.
It failed in 731 of 100,000 campaigns, and 1% may fail.

How low to dip, in km, if the air is at its median:
apoapsis  no higher than  no lower than  fails below
   35000           112.5          102.8         98.0
   11786           111.2          101.5         96.7
    3969           109.3           99.7         94.8
    1336           107.6           98.0         93.2
     450           106.7           97.4         93.0
The failures were counted for a first pass at 125 km. Don't start lower without a new run.
