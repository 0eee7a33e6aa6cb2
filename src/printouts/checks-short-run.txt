a.csv: 2 steps. M so far: 1 curve, 2 steps, average onsets 300.0, 700.0 °C
b.csv: 1 step. M so far: 2 curves, 3 steps, average onsets 300.0, 700.0 °C
c.csv: 1 step. M so far: 3 curves, 4 steps, average onsets 300.0, 700.0 °C
d.csv: 2 steps. N so far: 1 curve, 2 steps, average onsets 300.0, 525.0 °C
e.csv: 1 step. N so far: 2 curves, 3 steps, average onsets 300.0, 525.0 °C

Steps
File   Material   Step  Onset °C  End °C  Mass lost  % lost
a.csv  M             1     300.0   310.0      4.000   40.00
a.csv  M             2     700.0   710.0      1.000   10.00
a.csv  M         total                        5.000   50.00
b.csv  M             1     300.0   310.0      4.000   40.00
b.csv  M         total                        4.000   40.00
c.csv  M             1     300.0   310.0      4.000   40.00
c.csv  M         total                        4.000   40.00
d.csv  N             1     300.0   310.0      4.000   40.00
d.csv  N             2     525.0   535.0      1.000   10.00
d.csv  N         total                        5.000   50.00
e.csv  N             1     300.0   310.0      4.000   40.00
e.csv  N         total                        4.000   40.00

Materials
Material  Curves  Steps  Average onsets °C (curves in each)
M              3      4  300.0 (3), 700.0 (1)
N              2      3  300.0 (2), 525.0 (1)

Summary
Material  Group  Curves  Onset °C  Lowest  Highest  % lost  Least   Most
M             1       3     300.0   300.0    300.0   40.00  40.00  40.00
M             2       1     700.0   700.0    700.0   10.00  10.00  10.00
M         other       3                               0.00   0.00   0.00
N             1       2     300.0   300.0    300.0   40.00  40.00  40.00
N             2       1     525.0   525.0    525.0   10.00  10.00  10.00
N         other       2                               0.00   0.00   0.00

To check
File   Reason
e.csv  no step near 525.0 °C

Rejected: none
