# Run this with --devices examples/lounge.txt.

# Two rules fight over blinds that take 15 s to travel.
2027-01-06T10:00:00.000Z rule    sun id=r1 by=timer
2027-01-06T10:00:00.100Z command blinds open id=c1 cause=r1
2027-01-06T10:00:00.500Z state   blinds opening cause=c1
2027-01-06T10:00:15.000Z state   blinds open cause=c1
2027-01-06T10:00:40.000Z rule    shade id=r2 by=timer
2027-01-06T10:00:40.100Z command blinds closed id=c2 cause=r2
2027-01-06T10:00:40.500Z state   blinds closing cause=c2
2027-01-06T10:00:55.000Z state   blinds closed cause=c2
2027-01-06T10:01:20.000Z rule    sun id=r3 by=timer
2027-01-06T10:01:20.100Z command blinds open id=c3 cause=r3
2027-01-06T10:01:20.500Z state   blinds opening cause=c3
2027-01-06T10:01:35.000Z state   blinds open cause=c3
2027-01-06T10:02:00.000Z rule    shade id=r4 by=timer
2027-01-06T10:02:00.100Z command blinds closed id=c4 cause=r4
2027-01-06T10:02:00.500Z state   blinds closing cause=c4
2027-01-06T10:02:15.000Z state   blinds closed cause=c4

# The heat answers in a spelling of its own.
2027-01-06T10:02:20.000Z command heat 21
2027-01-06T10:02:21.000Z state   heat 21.0

# The lamp drops off the network, and the dimmer is still fading.
2027-01-06T10:02:30.000Z state   lamp on
2027-01-06T10:02:30.000Z state   dimmer 10
2027-01-06T10:02:40.000Z state   lamp unavailable
2027-01-06T10:02:50.000Z press   dimmer 100
2027-01-06T10:02:50.500Z state   dimmer 55
