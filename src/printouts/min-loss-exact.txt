a.csv: 1 step. M so far: 1 curve, 1 step, average onsets 400.0 °C
b.csv: 0 steps. M so far: 2 curves, 1 step, average onsets 400.0 °C

Steps
File   Material   Step  Onset °C  End °C  Mass lost  % lost
a.csv  M             1     400.0   500.0      0.700    7.00
a.csv  M         total                        0.700    7.00
b.csv  M         total                        0.699    6.99

Materials
Material  Curves  Steps  Average onsets °C (curves in each)
M              2      1  400.0 (1)

Summary
Material  Group  Curves  Onset °C  Lowest  Highest  % lost  Least  Most
M             1       1     400.0   400.0    400.0    7.00   7.00  7.00
M         other       2                               3.49   0.00  6.99

To check
File   Reason
b.csv  no step near 400.0 °C
b.csv  loses 6.99% in no step, usually 0.00%

Rejected: none
