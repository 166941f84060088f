# Notes

## Open questions
The spec is a short brief. These are the guesses that matter most.
- **Does a cue place every diver?** Here it does. There's no "anywhere" mark.
- **What follows a cue with no plan?** Here the piston holds still, and the show goes on to the next
  cue. It could stop instead.
- **How large can a show be?** An arrangement is one 64-bit mask, so there are at most 64 divers.
  Fixed point needs a range, so pressures go from 0 to 1,000 kPa, in steps of 1 Pa. There's no limit
  on cues.

## Rules that must always hold
1. The pressure never goes over the tank's limit, not even for one tick.
2. Every diver feels the same piston, and nothing else moves a diver.
3. A diver sinks only when the pressure gets up to its sinking threshold, and comes back only when
   the pressure gets down to its lower, rising one.
4. A cue is called reached only when the simulation shows each diver at rest in its requested place.
5. Every cue with no plan is named, and a cue is said to have no plan only if no pressures within
   the limit could reach it.
6. A plan reaches its cue in the fewest pressure changes.
