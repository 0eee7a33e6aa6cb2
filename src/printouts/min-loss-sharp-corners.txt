a.csv: 2 steps. Resin so far: 1 curve, 2 steps, average onsets 200.0, 230.0 °C

Steps
File   Material   Step  Onset °C  End °C  Mass lost  % lost
a.csv  Resin         1     200.0   220.0      20.00   20.00
a.csv  Resin         2     230.0   250.0      10.00   10.00
a.csv  Resin     total                        30.00   30.00

Materials
Material  Curves  Steps  Average onsets °C (curves in each)
Resin          1      2  200.0 (1), 230.0 (1)

Summary
Material  Group  Curves  Onset °C  Lowest  Highest  % lost  Least   Most
Resin         1       1     200.0   200.0    200.0   20.00  20.00  20.00
Resin         2       1     230.0   230.0    230.0   10.00  10.00  10.00
Resin     other       1                               0.00   0.00   0.00

To check: none

Rejected: none
