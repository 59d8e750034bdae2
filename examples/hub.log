# The hub's log. It gives its own causes by id, but only knows devices and sensors by name.

# Motion turns the hall light on, and a resident keeps turning it off. That's no fight.
2027-01-06T18:50:00.050Z rule    hall_light  id=r1 by=hall_motion
2027-01-06T18:50:00.080Z command hall on     id=c1 cause=r1
2027-01-06T18:50:20.050Z rule    hall_light  id=r2 by=hall_motion
2027-01-06T18:50:20.080Z command hall on     id=c2 cause=r2
2027-01-06T18:50:40.050Z rule    hall_light  id=r3 by=hall_motion
2027-01-06T18:50:40.080Z command hall on     id=c3 cause=r3

# Two schedules disagree about the thermostat.
2027-01-06T18:52:00.000Z rule    comfort       id=r4 by=timer
2027-01-06T18:52:00.020Z command thermostat 21 id=c4 cause=r4
2027-01-06T18:54:00.000Z rule    eco           id=r5 by=timer
2027-01-06T18:54:00.020Z command thermostat 18 id=c5 cause=r5
2027-01-06T18:56:00.000Z rule    comfort       id=r6 by=timer
2027-01-06T18:56:00.020Z command thermostat 21 id=c6 cause=r6
2027-01-06T18:58:00.000Z rule    eco           id=r7 by=timer
2027-01-06T18:58:00.020Z command thermostat 18 id=c7 cause=r7

# The lamp shines on its own light sensor. The blinds never answer.
2027-01-06T19:00:00.040Z rule    dusk          id=r8 by=lux
2027-01-06T19:00:00.060Z command lamp on       id=c8 cause=r8
2027-01-06T19:00:00.070Z command blinds closed id=c9 cause=r8
2027-01-06T19:00:04.040Z rule    daylight      id=r9 by=lux
2027-01-06T19:00:04.060Z command lamp off      id=c10 cause=r9
2027-01-06T19:00:08.040Z rule    dusk          id=r10 by=lux
2027-01-06T19:00:08.060Z command lamp on       id=c11 cause=r10
2027-01-06T19:00:10.040Z rule    daylight      id=r11 by=lux
2027-01-06T19:00:10.060Z command lamp off      id=c12 cause=r11
2027-01-06T19:00:12.040Z rule    dusk          id=r12 by=lux
2027-01-06T19:00:12.060Z command lamp on       id=c13 cause=r12
