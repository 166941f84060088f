# Notes

## Open questions
The spec is a short brief. These are the guesses that matter most.
- **Does a cue place every diver?** Here it does. There's no "anywhere" mark.
- **What follows a cue with no plan?** Here the piston holds still, and the show goes on to the next
  cue. It could stop instead.
- **How large can a show be?** An arrangement is one 64-bit mask, so there are at most 64 divers.
  Fixed point needs a range, so pressures go from 0 to 1,000 kPa, in steps of 1 Pa. There's no limit
  on cues.
- **Should a plan keep a safe margin from the thresholds?** Here the fewest changes come first. If a
  diver sinks right at the limit or rises at 0, or two thresholds are a pascal apart, the piston may
  stop right on one, and the diver is slow to start. Such a cue could have no plan instead.
- **What should `--live` do with a tank that's wider than the terminal?** Here it's cut off, with a
  warning. It could be refused, or drawn with narrower lanes.

## Rules that must always hold
1. The pressure never goes over the tank's limit, not even for one tick.
2. Every diver feels the same piston, and nothing else moves a diver.
3. A diver sinks only when the pressure gets up to its sinking threshold, and comes back only when
   the pressure gets down to its lower, rising one.
4. A cue is called reached only when the simulation shows each diver at rest in its requested place.
5. Every cue with no plan is named, and a cue is said to have no plan only if no pressures within
   the limit could reach it.
6. A plan reaches its cue in the fewest pressure changes.

## Other rules that a user would notice
- The piston stops halfway between two thresholds, counting 0 and the limit as thresholds, and at
  most 0.5 kPa past the highest diver's. It stops right on one only if no pressure off them would
  leave the divers in the same places. Halfway is rounded down to a whole pascal.
- Where several of those stops would do for a step of a shortest plan, the piston takes the nearest.
- The piston moves at 5 kPa a second, and waits for the divers and lamps to be still before it moves
  again. Times count from the start of the show.
- A lane is as deep as the gap between its diver's thresholds, about 10 cm for each kPa. Pictures draw
  each lane to its own scale, and number it by its last digit.
- A cue that the divers are already in has the plan "hold still", and is still judged by the tank.
- If the tank ever disagreed with a plan, the cue would be named as missed.
- A cue with no plan gets one reason, even if there are several.
- A show needs one limit and at least one diver, and may have no cues. Divers come before cues, and
  no two have the same name, ignoring case. A diver may sink above the limit.
- `#` starts a comment only at the start of a line. Names can't have control characters.
- Lines end with LF or CR LF. Any other line break in the middle of one is a mistake, even in a
  comment.
- The first mistake in a show is reported with its line, and nothing is performed.
- Stills fit in 80 columns for up to 35 divers. A wider tank is printed whole.
- `--live` measures the terminal as each cue begins. It draws a shallower tank in under 17 rows, and
  needs at least 8. A tank that's too wide is cut off on the right, and its caption says so.
