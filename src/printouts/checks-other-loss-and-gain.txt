a.csv: 1 step. M so far: 1 curve, 1 step, average onsets 300.0 °C
b.csv: 1 step. M so far: 2 curves, 2 steps, average onsets 300.0 °C
c.csv: 1 step. M so far: 3 curves, 3 steps, average onsets 300.0 °C
d.csv: 1 step. M so far: 4 curves, 4 steps, average onsets 300.0 °C
e.csv: 0 steps. Metal so far: 1 curve, 0 steps

Steps
File   Material   Step  Onset °C  End °C  Mass lost  % lost
a.csv  M             1     300.0   310.0      4.000   40.00
a.csv  M         total                        4.000   40.00
b.csv  M             1     300.0   310.0      4.000   40.00
b.csv  M         total                        7.000   70.00
c.csv  M             1     300.0   310.0      4.000   40.00
c.csv  M         total                        4.200   42.00
d.csv  M             1     300.0   310.0      4.000   40.00
d.csv  M         total                        4.000   40.00
e.csv  Metal     total                        0.000    0.00

Materials
Material  Curves  Steps  Average onsets °C (curves in each)
M              4      4  300.0 (4)
Metal          1      0

Summary
Material  Group  Curves  Onset °C  Lowest  Highest  % lost  Least   Most
M             1       4     300.0   300.0    300.0   40.00  40.00  40.00
M         other       4                               8.00   0.00  30.00
Metal     other       1                               0.00   0.00   0.00

To check
File   Reason
b.csv  loses 30.00% in no step, usually 0.00%
e.csv  gains 10.00%

Rejected: none
