// What happens in a dance, as it's told to whatever is watching.
import ./outcome { Outcome }
import ./pressure { Pressure }

// The numbers are positions among the show's cues. A cue with no plan ends without beginning.
pub type Event =
  | begins(cue: Size, plan: List<Pressure>, start: Int)
  | waits(until: Int)      // The tank is about to stay as it is, with no event for each tick.
  | moves(stop: Pressure)  // The piston is about to set off.
  | tick
  | settles  // A pressure change is over, and everything is still.
  | ends(cue: Size, outcome: Outcome)
  | held  // The hold of the cue that just ended is over.
