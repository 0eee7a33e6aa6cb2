a.csv: rejected: the last reading is too heavy (line 7)
b.csv: rejected: the first reading is too light (line 3)
c.csv: 1 step. M so far: 1 curve, 1 step, average onsets 300.0 °C
d.csv: 1 step, 2 readings left out. M so far: 2 curves, 2 steps, average onsets 300.0 °C

Steps
File   Material   Step  Onset °C  End °C  Mass lost  % lost
c.csv  M             1     300.0   320.0      3.800   38.00
c.csv  M         total                        3.800   38.00
d.csv  M             1     300.0   320.0      4.000   40.00
d.csv  M         total                        4.000   40.00

Materials
Material  Curves  Steps  Average onsets °C (curves in each)
M              2      2  300.0 (2)

Summary
Material  Group  Curves  Onset °C  Lowest  Highest  % lost  Least   Most
M             1       2     300.0   300.0    300.0   39.00  38.00  40.00
M         other       2                               0.00   0.00   0.00

To check: none

Rejected
File   Reason
a.csv  the last reading is too heavy (line 7)
b.csv  the first reading is too light (line 3)
