# Satellite activity sequence

An HTTP service where the imaging, power and communications teams edit one timed plan for a made-up satellite.
