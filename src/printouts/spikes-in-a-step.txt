a.csv: 1 step, 1 reading left out. M so far: 1 curve, 1 step, average onsets 300.0 °C

Steps
File   Material   Step  Onset °C  End °C  Mass lost  % lost
a.csv  M             1     300.0   320.0      1.000   10.00
a.csv  M         total                        1.000   10.00

Materials
Material  Curves  Steps  Average onsets °C (curves in each)
M              1      1  300.0 (1)

Summary
Material  Group  Curves  Onset °C  Lowest  Highest  % lost  Least   Most
M             1       1     300.0   300.0    300.0   10.00  10.00  10.00
M         other       1                               0.00   0.00   0.00

To check: none

Rejected: none
