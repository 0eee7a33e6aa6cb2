a.csv: 1 step. A so far: 1 curve, 1 step, average onsets 200.0 °C
b.csv: 1 step. B so far: 1 curve, 1 step, average onsets 400.0 °C
c.csv: 2 steps. Coal so far: 1 curve, 2 steps, average onsets 50.0, 500.0 °C

Steps
File   Material   Step  Onset °C  End °C  Mass lost  % lost
a.csv  A             1     200.0   300.0      10.00   10.00
a.csv  A         total                        10.00   10.00
b.csv  B             1     400.0   500.0      40.00   40.00
b.csv  B         total                        40.00   40.00
c.csv  Coal          1      50.0   100.0       2.00    2.00
c.csv  Coal          2     500.0   600.0      68.00   68.00
c.csv  Coal      total                        70.00   70.00

Materials
Material  Curves  Steps  Average onsets °C (curves in each)
A              1      1  200.0 (1)
B              1      1  400.0 (1)
Coal           1      2  50.0 (1), 500.0 (1)

Summary
Material  Group  Curves  Onset °C  Lowest  Highest  % lost  Least   Most
A             1       1     200.0   200.0    200.0   10.00  10.00  10.00
A         other       1                               0.00   0.00   0.00
B             1       1     400.0   400.0    400.0   40.00  40.00  40.00
B         other       1                               0.00   0.00   0.00
Coal          1       1      50.0    50.0     50.0    2.00   2.00   2.00
Coal          2       1     500.0   500.0    500.0   68.00  68.00  68.00
Coal      other       1                               0.00   0.00   0.00

To check
File   Reason
a.csv  gains 10.00%
b.csv  gains 5.00%

Rejected: none
