a.csv: rejected: temperature decreases at index 4 (line 7)
b.csv: rejected: temperature decreases at index 2 (line 5)

Steps: none

Materials: none

Summary: none

To check: none

Rejected
File   Reason
a.csv  temperature decreases at index 4 (line 7)
b.csv  temperature decreases at index 2 (line 5)
