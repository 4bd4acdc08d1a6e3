// Finds the next step toward the sea, from wherever a player has got to.
import ./dive { Dive }
import ./layout { Cave }
import ./plan { Goal }
import ./position { Position }
import ./sounder { Sounder }

pub type Lead = goal(Goal) | swim_on | swim_back

// `keeps_pearl` is true if the hints will get the fish out with the pearl.
pub type Hint = way_out(lead: Lead, keeps_pearl: Bool) | undo

pub fn hint_for(dive: Dive, caves: [Cave]) -> Hint {
  var sounder = Sounder()
  way = sounder.hinted_way(Position.of(dive, caves)) else return :undo
  is_in_cave = caves.any(cave => cave.has_row(dive.fish.row))
  lead: Lead = match way.first {
    some(:sink) => :swim_back
    some(:goal(goal)) if is_in_cave => :goal(goal)

    // In a gate there may be no room to change, and shrinking there could undo the climb.
    else => :swim_on
  }

  :way_out(lead, way.has_pearl)
}
