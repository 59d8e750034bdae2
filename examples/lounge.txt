# How the devices in lounge.log report.
blinds passing opening closing
* offline unavailable
heat numeric
dimmer ramps
