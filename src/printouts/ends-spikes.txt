a.csv: rejected: the first reading is too heavy (line 5)
b.csv: rejected: the last reading is too light (line 8)
c.csv: rejected: the first reading is too heavy (line 5)
d.csv: 1 step. Resin so far: 1 curve, 1 step, average onsets 300.0 °C

Steps
File   Material   Step  Onset °C  End °C  Mass lost  % lost
d.csv  Resin         1     300.0   320.0      4.000   40.00
d.csv  Resin     total                        4.000   40.00

Materials
Material  Curves  Steps  Average onsets °C (curves in each)
Resin          1      1  300.0 (1)

Summary
Material  Group  Curves  Onset °C  Lowest  Highest  % lost  Least   Most
Resin         1       1     300.0   300.0    300.0   40.00  40.00  40.00
Resin     other       1                               0.00   0.00   0.00

To check: none

Rejected
File   Reason
a.csv  the first reading is too heavy (line 5)
b.csv  the last reading is too light (line 8)
c.csv  the first reading is too heavy (line 5)
