a.csv: 1 step. M so far: 1 curve, 1 step, average onsets 300.0 °C
b.csv: rejected: temperature decreases at index 4 (line 7)

Steps
File   Material   Step  Onset °C  End °C  Mass lost  % lost
a.csv  M             1     300.0   320.0      40.00   40.00
a.csv  M         total                        40.00   40.00

Materials
Material  Curves  Steps  Average onsets °C (curves in each)
M              1      1  300.0 (1)

Summary
Material  Group  Curves  Onset °C  Lowest  Highest  % lost  Least   Most
M             1       1     300.0   300.0    300.0   40.00  40.00  40.00
M         other       1                               0.00   0.00   0.00

To check
File   Reason
a.csv  gains 3.00%

Rejected
File   Reason
b.csv  temperature decreases at index 4 (line 7)
