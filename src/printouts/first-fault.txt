a.csv: rejected: temperature decreases at index 2 (line 5)
b.csv: rejected: line 4: the mass isn't a number from -1e9 to 1e9
c.csv: rejected: line 5: the mass isn't a number from -1e9 to 1e9
d.csv: rejected: temperature decreases at index 2 (line 6)

Steps: none

Materials: none

Summary: none

To check: none

Rejected
File   Reason
a.csv  temperature decreases at index 2 (line 5)
b.csv  line 4: the mass isn't a number from -1e9 to 1e9
c.csv  line 5: the mass isn't a number from -1e9 to 1e9
d.csv  temperature decreases at index 2 (line 6)
