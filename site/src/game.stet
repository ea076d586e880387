// The game that's being played.
import ./rules/canopy { Canopy }
import ./rules/trail

pub var canopy = Canopy(trail.stops[0].grove)
