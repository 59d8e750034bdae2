# What the radio heard. Only the thermostat says which command it's answering.
2027-01-06T18:45:00.000Z state  blinds open
2027-01-06T18:45:00.000Z state  lamp off
2027-01-06T18:50:00.000Z sensor hall_motion detected
2027-01-06T18:50:00.300Z state  hall on
2027-01-06T18:50:10.000Z press  hall off
2027-01-06T18:50:10.100Z state  hall off
2027-01-06T18:50:15.000Z sensor hall_motion clear
2027-01-06T18:50:20.000Z sensor hall_motion detected
2027-01-06T18:50:20.300Z state  hall on
2027-01-06T18:50:30.000Z press  hall off
2027-01-06T18:50:30.100Z state  hall off
2027-01-06T18:50:35.000Z sensor hall_motion clear
2027-01-06T18:50:40.000Z sensor hall_motion detected
2027-01-06T18:50:40.300Z state  hall on
2027-01-06T18:50:50.000Z press  hall off
2027-01-06T18:50:50.100Z state  hall off
2027-01-06T18:52:01.000Z state  thermostat 21 cause=c4
2027-01-06T18:53:00.000Z state  thermostat 21
2027-01-06T18:54:01.000Z state  thermostat 18 cause=c5
2027-01-06T18:55:00.000Z state  thermostat 18
2027-01-06T18:56:01.000Z state  thermostat 21 cause=c6
2027-01-06T18:58:01.000Z state  thermostat 18 cause=c7
2027-01-06T19:00:00.000Z sensor lux dark
2027-01-06T19:00:00.350Z state  lamp on
2027-01-06T19:00:02.000Z state  lamp on
2027-01-06T19:00:04.000Z sensor lux bright by=lamp
2027-01-06T19:00:04.350Z state  lamp off
2027-01-06T19:00:08.000Z sensor lux dark by=lamp
2027-01-06T19:00:08.350Z state  lamp on
2027-01-06T19:00:10.000Z sensor lux bright by=lamp
2027-01-06T19:00:10.350Z state  lamp off
2027-01-06T19:00:12.000Z sensor lux dark by=lamp
2027-01-06T19:00:12.350Z state  lamp on
2027-01-06T19:00:14.000Z state  lamp on
