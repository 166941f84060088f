# Notes

## Rules that must always hold
1. The pressure never goes over the tank's limit, not even for one tick.
2. Every diver feels the same piston, and nothing else moves it. It sinks only when the pressure gets
   up to its sinking threshold, and comes back only when the pressure gets down to its rising one.
3. A cue is called reached only when the simulation shows each diver at rest in its requested place.
4. Every cue with no plan is named, and a cue is said to have no plan only if no pressures within
   the limit could reach it.
5. A plan reaches its cue in the fewest pressure changes. That comes before a stop's margin, the
   regulator's steps and the cue's timing, which never changes a plan.
6. Before rounding, a threshold that would move no diver never narrows a stop's margin.
7. A cue is called on time only if the simulation reaches it at exactly its due time, and late only
   if it started as soon as it could and was reached after that time.
8. Every reached cue's hold lasts in full, and nothing moves during it.
9. The plans, the pictures and the schedule show the pressures that the simulated piston really goes
   to. The schedule has every move, at the time that the dance makes it, and no others.
10. Every unrounded stop and every stop with no margin is named, and no other is.
11. Exit code 0 or 1 means that nothing was lost.

## Other rules that a user would notice

### Reading a show
- A show needs one limit and at least one diver, and may have any number of cues, or none. Divers come
  before cues, and no two have the same name, ignoring case.
- A diver's thresholds and the `round` step may be above the limit.
- A cue has at most one `due` and one `hold`. The due time of a cue with no plan still has to be in
  order.
- Any spelling of a number will do, such as 1.50 or 1e2, if its value has no extra decimal places.
- `#` starts a comment only at the start of a line. Names can't have control characters.
- Lines end with LF or CR LF. Any other line break in the middle of one is a mistake, even in a
  comment.
- The first mistake in a show is reported with its line, and nothing is performed.

### Choosing a stop
- Halfway between two edges is rounded down to a whole pascal.
- The piston stops right on an edge only if no pressure off them would leave the divers in the same
  places. Of two edges a pascal apart, it then takes the upper only if the lower would misplace a diver.
- Divers that move together keep their margin, even if their thresholds are a pascal apart. So two that
  rise at 3 and 3.001 are eased to 1.5.
- Where several such stops would do for a step of a shortest plan, the piston takes the nearest.

### Rounding a plan
- A stop may be rounded past a threshold, so long as the whole plan still reaches its cue.
- If the nearest multiples won't do for the whole plan, its stops are rounded one at a time, from the
  last to the first.

### Outcomes and times
- A cue that the divers are already in has the plan "hold still". It has no stop, so it gets no
  warning and no row in the schedule, wherever the piston is.
- A cue is reached once its lamps are steady too, so even "hold still" can take 0.32 s.
- A cue with no plan gets one reason, even if there are several. It takes no time, whatever its `due`
  and `hold` say, and is never late. The show goes on to the next cue.
- If the tank ever disagreed with a plan, the cue would be named as missed.
- A cue can start once the one before is reached and its hold is over. A late cue counts as reached,
  and later cues keep their own due times. The show as a whole may last longer than a day.
- The piston moves at 5 kPa a second, and waits for the divers and lamps to be still before it moves
  again. A lane is as deep as the gap between its diver's thresholds, about 10 cm for each kPa.
- Times count from the start of the show, and are rounded down to a tenth of a second. Lateness and
  the schedule are exact.

### What's printed
- A stop gets one warning of each kind at most, "Unrounded" first.
- `--schedule` prints its whole table even if it can't write to standard error. If it has no lines to
  write there, standard error doesn't matter.
- Pictures draw each lane to its own scale, and number it by its last digit.
- Stills fit in 80 columns for up to 35 divers, and a wider tank is printed whole. A wait or a hold adds
  no strip.
- `--live` keeps to the real time since the show began. If it's held up, it hurries to catch up.
- `--live` says "Reached at" as it happens, and plays the hold in a new picture below that line.
- After a terminal is resized, the old picture stays behind. So may stray lines from typing or
  suspending.
- `--live` draws a shallower tank in under 17 rows. A tank is cut off at the bottom in under 8, and on
  the right if it's too wide, and its caption says so. A terminal with one row gets no picture.
