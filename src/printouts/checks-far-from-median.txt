a.csv: 1 step. M so far: 1 curve, 1 step, average onsets 300.0 °C
b.csv: 1 step. M so far: 2 curves, 2 steps, average onsets 305.0 °C
c.csv: 1 step. M so far: 3 curves, 3 steps, average onsets 306.8 °C
d.csv: 1 step. M so far: 4 curves, 4 steps, average onsets 302.6 °C

Steps
File   Material   Step  Onset °C  End °C  Mass lost  % lost
a.csv  M             1     300.0   310.0      4.000   40.00
a.csv  M         total                        4.000   40.00
b.csv  M             1     310.0   320.0      4.200   42.00
b.csv  M         total                        4.200   42.00
c.csv  M             1     310.5   320.5      3.790   37.90
c.csv  M         total                        3.790   37.90
d.csv  M             1     290.0   300.0      4.050   40.50
d.csv  M         total                        4.050   40.50

Materials
Material  Curves  Steps  Average onsets °C (curves in each)
M              4      4  302.6 (4)

Summary
Material  Group  Curves  Onset °C  Lowest  Highest  % lost  Least   Most
M             1       4     302.6   290.0    310.5   40.10  37.90  42.00
M         other       4                               0.00   0.00   0.00

To check
File   Reason
c.csv  step 1 starts at 310.5 °C, usually 300.0 °C
c.csv  step 1 loses 37.90%, usually 40.00%

Rejected: none
