# Notes

## Open questions
- If two divers that move together have thresholds a pascal apart, should the piston stop on one of
  those? The ticket could be read that way, since it would be the nearest stop. For now it goes on to
  a stop with margin, as it always has. So two that rise at 3 and 3.001 are eased to 1.5, and not to 3.

## Rules that must always hold
1. The pressure never goes over the tank's limit, not even for one tick.
2. Every diver feels the same piston, and nothing else moves a diver.
3. A diver sinks only when the pressure gets up to its sinking threshold, and comes back only when
   the pressure gets down to its lower, rising one.
4. A cue is called reached only when the simulation shows each diver at rest in its requested place.
5. Every cue with no plan is named, and a cue is said to have no plan only if no pressures within
   the limit could reach it.
6. A plan reaches its cue in the fewest pressure changes. Timing never changes a plan.
7. A cue is called on time only if the simulation reaches it at exactly its due time, and late only
   if it started as soon as it could and was reached after that time.
8. Every reached cue's hold lasts in full, and nothing moves during it.
9. The schedule has every move of the piston, at the time that the dance makes it, and no others.
10. The plans, the pictures and the schedule show the pressures that the simulated piston really goes
    to.
11. A show with no `round` line, or with `round 0.001`, has none of its stops changed.
12. Before rounding, a threshold that would move no diver never narrows a stop's margin.
13. Every unrounded stop and every stop with no margin is named, and no other is.
14. Exit code 0 or 1 means that nothing was lost.

## Other rules that a user would notice
- A cue places every diver. There's no "anywhere" mark, and no limit on cues.
- The fewest changes come before a safety margin. If a diver sinks right at the limit or rises at 0,
  or two thresholds are a pascal apart, the piston may stop right on one.
- A stop's edges are 0, the limit, where a floating diver sinks and where a sunken one rises, going by
  where the divers are by then. The piston stops halfway between two that are next to each other,
  rounded down to a whole pascal, and at most 0.5 kPa past the highest threshold of any diver.
- It stops right on an edge only if no pressure off them would leave the divers in the same places.
  Of two edges a pascal apart, it then takes the upper only if the lower would misplace a diver.
- Where several of those stops would do for a step of a shortest plan, the piston takes the nearest.
- With `round`, a whole plan is worked out by those rules first. Then each stop goes to the nearest
  multiple, or the lower of two that are as near. That may be right on a threshold, or past one.
- Only if that plan would break rule 1 or 6, its stops are rounded one at a time, from the last to the
  first. Each takes the nearest multiple if the plan still keeps those rules, or else the multiple on
  its other side, or else stays as it was. So rounding never costs a cue or adds a change.
- The summary names each stop that isn't a multiple of the step. The show isn't refused, and the fewest
  changes come before the regulator's steps.
- With or without `round`, it also names each stop that's exactly where a floating diver sinks or a
  sunken one rises. A stop gets one line of each kind at most, "Unrounded" first.
- Lines about stops follow all the "Late" and "No plan" lines, in the order of the stops, and don't
  change the exit code. "Hold still" has no stop, so it gets no such line, wherever the piston is.
- A show may have one `round` line, anywhere, from 0.001 to 1000. It may be more than the limit.
- The piston moves at 5 kPa a second, and waits for the divers and lamps to be still before it moves
  again. Times count from the start of the show.
- A lane is as deep as the gap between its diver's thresholds, about 10 cm for each kPa. Pictures draw
  each lane to its own scale, and number it by its last digit.
- A cue that the divers are already in has the plan "hold still", and is still judged by the tank.
- If the tank ever disagreed with a plan, the cue would be named as missed.
- A cue with no plan gets one reason, even if there are several. It takes no time, whatever its `due`
  and `hold` say, and is never late. The show goes on to the next cue.
- A cue can start once the one before is reached and its hold is over. If it has a due time, the tank
  first waits as it is, lamps too, so that the cue is reached on that very tick. If there isn't time,
  it starts at once and is late, and later cues keep their own due times.
- A cue is reached once its lamps are steady too, so even "hold still" can take 0.32 s.
- A late cue counts as reached, but the summary names it and the exit code is 1.
- Times are rounded down to a tenth of a second. Lateness and the schedule are exact.
- `due` and `hold` apply to the nearest cue above, once each. Each due time has to be later than
  every earlier one, even that of a cue with no plan.
- Seconds go from 0 to 86400, in tenths. They're spelled like pressures, so 1.50 and 1e2 will do. The
  show itself may last longer.
- A wait or a hold adds no strip of stills, and takes real time only with `--live`.
- `--schedule` prints only a row for each pressure change, so "hold still" has none. The summary's
  lines that name a cue go to standard error. It can't be used with `--quiet` or `--live`.
- If `--schedule` can't write one of those lines, it exits with 3, after printing the whole table. If
  there are none, standard error doesn't matter.
- A show needs one limit and at least one diver, and may have no cues. Divers come before cues, and
  no two have the same name, ignoring case. A diver may sink above the limit.
- `#` starts a comment only at the start of a line. Names can't have control characters.
- Lines end with LF or CR LF. Any other line break in the middle of one is a mistake, even in a
  comment.
- The first mistake in a show is reported with its line, and nothing is performed.
- Stills fit in 80 columns for up to 35 divers. A wider tank is printed whole.
- `--live` keeps to the real time since the show began. If it's held up, it hurries to catch up.
- `--live` says "Reached at" as it happens, and plays the hold in a new picture below that line.
- `--live` measures the terminal for each frame, and starts a new picture after any change of size.
  The old one stays behind, and so may stray lines from typing or suspending.
- It draws a shallower tank in under 17 rows. A tank is cut off at the bottom in under 8, and on the
  right if it's too wide, and its caption says so. A terminal with one row gets no picture.
