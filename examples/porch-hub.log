# Run this with examples/porch-lamp.log --shift examples/porch-lamp.log=+2s.
2027-01-06T10:00:10.000Z rule    welcome id=r1 by=timer
2027-01-06T10:00:10.100Z command lamp on id=c1 cause=r1
2027-01-06T10:00:20.000Z rule    curfew id=r2 by=timer
2027-01-06T10:00:20.100Z command lamp off id=c2 cause=r2
2027-01-06T10:00:30.000Z rule    welcome id=r3 by=timer
2027-01-06T10:00:30.100Z command lamp on id=c3 cause=r3
2027-01-06T10:00:40.000Z rule    curfew id=r4 by=timer
2027-01-06T10:00:40.100Z command lamp off id=c4 cause=r4
