// The piston's moves as a table, for a real piston to follow.
import ./pressure { Pressure, in_kpa }
import ./seconds
import ./tank { Tank }

pub const header = "start_s,end_s,from_kpa,to_kpa,cue\n"

// The move that the piston of this tank is about to make, for the cue at this position.
pub fn row(tank: Tank, goal: Pressure, cue: Size) -> Text {
  (start, end) = (seconds.exact(tank.ticks), seconds.exact(tank.ticks + tank.travel_time(goal)))
  "{start},{end},{in_kpa(tank.pressure)},{in_kpa(goal)},{cue + 1}\n"
}
