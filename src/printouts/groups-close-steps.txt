a.csv: 2 steps. M so far: 1 curve, 2 steps, average onsets 300.0, 316.0 °C
b.csv: 2 steps. M so far: 2 curves, 4 steps, average onsets 305.0, 317.0 °C
c.csv: 2 steps. N so far: 1 curve, 2 steps, average onsets 300.0, 320.0 °C
d.csv: 1 step. N so far: 2 curves, 3 steps, average onsets 300.0, 315.0 °C
e.csv: 2 steps. P so far: 1 curve, 2 steps, average onsets 300.0, 320.0 °C
f.csv: 1 step. P so far: 2 curves, 3 steps, average onsets 304.5, 320.0 °C

Steps
File   Material   Step  Onset °C  End °C  Mass lost  % lost
a.csv  M             1     300.0   302.0      1.000   10.00
a.csv  M             2     316.0   318.0      1.000   10.00
a.csv  M         total                        2.000   20.00
b.csv  M             1     310.0   312.0      1.000   10.00
b.csv  M             2     318.0   320.0      1.000   10.00
b.csv  M         total                        2.000   20.00
c.csv  N             1     300.0   302.0      1.000   10.00
c.csv  N             2     320.0   322.0      1.000   10.00
c.csv  N         total                        2.000   20.00
d.csv  N             1     310.0   312.0      1.000   10.00
d.csv  N         total                        1.000   10.00
e.csv  P             1     300.0   302.0      1.000   10.00
e.csv  P             2     320.0   322.0      1.000   10.00
e.csv  P         total                        2.000   20.00
f.csv  P             1     309.0   311.0      1.000   10.00
f.csv  P         total                        1.000   10.00

Materials
Material  Curves  Steps  Average onsets °C (curves in each)
M              2      4  305.0 (2), 317.0 (2)
N              2      3  300.0 (1), 315.0 (2)
P              2      3  304.5 (2), 320.0 (1)

Summary
Material  Group  Curves  Onset °C  Lowest  Highest  % lost  Least   Most
M             1       2     305.0   300.0    310.0   10.00  10.00  10.00
M             2       2     317.0   316.0    318.0   10.00  10.00  10.00
M         other       2                               0.00   0.00   0.00
N             1       1     300.0   300.0    300.0   10.00  10.00  10.00
N             2       2     315.0   310.0    320.0   10.00  10.00  10.00
N         other       2                               0.00   0.00   0.00
P             1       2     304.5   300.0    309.0   10.00  10.00  10.00
P             2       1     320.0   320.0    320.0   10.00  10.00  10.00
P         other       2                               0.00   0.00   0.00

To check
File   Reason
d.csv  no step near 300.0 °C
f.csv  no step near 320.0 °C

Rejected: none
