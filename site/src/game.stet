// The game that's being played.
import ./destination { Destination }

pub var level = Destination.chapter(1).level()
pub var dive = @level.start
