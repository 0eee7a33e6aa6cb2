a.csv: 1 step. Ice so far: 1 curve, 1 step, average onsets -10.0 °C
b.csv: 1 step. Ice so far: 2 curves, 2 steps, average onsets -10.1 °C

Steps
File   Material   Step  Onset °C  End °C  Mass lost  % lost
a.csv  Ice           1     -10.0    10.0      2.000   20.00
a.csv  Ice       total                        2.000   20.00
b.csv  Ice           1     -10.1     9.9      2.000   20.00
b.csv  Ice       total                        2.000   20.00

Materials
Material  Curves  Steps  Average onsets °C (curves in each)
Ice            2      2  -10.1 (2)

Summary
Material  Group  Curves  Onset °C  Lowest  Highest  % lost  Least   Most
Ice           1       2     -10.1   -10.1    -10.0   20.00  20.00  20.00
Ice       other       2                               0.00   0.00   0.00

To check: none

Rejected: none
