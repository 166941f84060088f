# Dancing Bottle Divers

A simulated tank of little floating divers, all choreographed by one pressure piston. Each diver
sinks at one pressure and rises again only at a lower one, so the right ups and downs of the piston
can leave some on the bottom while others float. Give it the divers and the arrangements that you
want. It finds the fewest pressure changes for each, plays them in a fixed-point simulation and
prints the dance.

    stet build
    tmp/main shows/harbour.show              # a strip of stills for each pressure change
    tmp/main --live shows/harbour.show       # animated in the terminal, for two minutes
    tmp/main --quiet shows/tangle.show       # only plans and outcomes; two of its cues have no plan
    tmp/main --schedule shows/harbour.show   # only the piston's moves, with their times

```text
Cue 1: Ebb  vv^^^
  Plan: press to 8.5.

    · · * * *   ━┳━     · · * * *   ━┳━     * · * * *   ━┳━     * * * * *   ━┳━
  │~~~~~O~O~O~│ ┃ │   │~~~~~O~O~O~│ ┃ │   │~~~~~O~O~O~│ ┃ │   │~~~~~O~O~O~│ ┃ │
  │ : o       │ ┃ │   │   o       │ ┃ │   │   :       │ ┃ │   │           │ ┃ │
  │ o         │━┻━│   │           │━┻━│   │   o       │━┻━│   │           │━┻━│
  │           │   │   │ :         │   │   │           │   │   │           │   │
  │           │   │   │ o         │   │   │           │   │   │           │   │
  │               │   │               │   │ o             │   │ o o           │
  ╰───────────────╯   ╰───────────────╯   ╰───────────────╯   ╰───────────────╯
    1 2 3 4 5           1 2 3 4 5           1 2 3 4 5           1 2 3 4 5
  2.4 s  8.5 kPa      3.2 s  8.5 kPa      4.0 s  8.5 kPa      6.1 s  8.5 kPa
  Reached at 6.1 s.
```

`O` is a diver with a full bubble, `o` one that's squeezed enough to sink, and `:` its wake. The lamp
above each diver fades up (`·`, `+`, `*`) while the diver is where the cue wants it.

Choose at most one of those three options. If you resize the terminal during `--live`, the show goes on
in a new picture that fits.

It exits with 0 if every cue was reached and none was late, 1 if not, 2 for a bad show or command
line, and 3 if output was lost. That includes the lines that `--schedule` sends to standard error.

## Writing a show
The show comes from the named file, or else standard input.

```text
# Pressures are in kPa above the open air's, from 0 to 1000, with up to three decimal places.
limit 10

# Up to 64 divers, each with a one-word name. They all float at first, with the piston at 0.
diver Ann sinks 4 rises 3
diver Bo sinks 5.5 rises 1

# One mark for each diver, ^ to float and v to lie on the bottom, and then the cue's name.
cue ^v Bo's solo
cue v^ Ann's reply
```

A diver sinks at its first pressure or above, and rises at its second or below. Every arrangement is
possible if the pairs nest like these two, one inside the next, and the limit lets them all sink.

## Choosing a stop
Each stop is halfway between two neighboring edges. An edge is 0, the limit, or a threshold that would
move a diver from where it is by then. So it doesn't matter where a floating diver rises, or a sunken
one sinks. The piston goes at most 0.5 kPa past the highest threshold of any diver.

## Timing a show
Two more lines apply to the nearest cue above them, in either order. Both take seconds from 0 to
86400, with up to one decimal place.

```text
cue ^v Bo's solo
# Reach it 20 seconds from the show's start. Each due time has to be later than those above it.
due 20
# Then keep everything still for this long.
hold 4.5
```

```text
Cue 1: Bo's solo  ^v
  Plan: press to 6, ease to 2.
  Starts at 11.6 s.
  Reached at 20.0 s, on time.
  Held until 24.5 s.
```

The tank waits as it is, so that the cue is reached on the very tick. If there isn't time, the cue
starts as soon as it can, and the report says how late it was. Waits and holds take real time only
with `--live`.

`--schedule` prints a row for each pressure change, with the times when the piston starts and stops
moving. The summary's lines that name a cue go to standard error.

```text
start_s,end_s,from_kpa,to_kpa,cue
11.68,12.88,0,6,1
17.38,18.18,6,2,1
```

## Rounding the stops
One optional line rounds the piston's stops to the steps that your regulator is set in. It may be
anywhere in the show, and applies to all of its cues.

```text
# In kPa, from 0.001 to 1000.
round 0.1
```

Each plan is worked out as usual, and then each stop goes to the nearest multiple, or to the lower one
if it's exactly halfway. So 7.595 becomes 7.6, and 4.75 becomes 4.7. The simulated piston goes to the
rounded stops, so the plans, the pictures, the schedule and all the times follow them. The divers'
thresholds and the tank's limit aren't rounded.

**Rounding never passes the limit or costs a cue.** If the nearest multiple would, the stop goes to
the multiple on its other side. If that won't do either, the stop stays unrounded.

## Risky stops
The summary ends by naming each stop that would be risky in a real tank, in the order of the stops.
These lines don't change the exit code.

```text
Unrounded stop at 6.15 in cue 1: Dive
No margin at 4 in cue 2: Solo
```

- **An unrounded stop** isn't a multiple of the step. Don't round it by hand, since that may pass the
  limit or lose the cue.
- **A stop with no margin** is exactly where a floating diver sinks or a sunken one rises. The diver is
  slow to get going there, and a slightly stiffer one would never move. Rounding can put a stop there,
  and so can a threshold that's within a pascal of another, of 0 or of the limit.

## How it works
- **The search** (src/planner.stet) is breadth first over bit masks. It runs backward from the cue, so
  it never has to list all the arrangements. It settles which divers each change moves, and
  src/stops.stet chooses the stop that moves them.
- **The rounding** (src/rounding.stet) comes after the search, and before the plan is timed or shown.
- **The simulation** (src/lane.stet, src/tank.stet) follows Boyle's law at 50 ticks a second, in
  integers. It shares no tables with the search, and it alone decides whether a cue was reached.
- **The timing** (src/dance.stet) tries a due cue's plan in a copy of the tank, to see how long it takes.
- **The warnings** (src/lookout.stet) come from watching the simulated piston and divers.
- **The longer proofs** are in src/proofs/.

A thousand random cues for 64 divers take about 3 seconds, or 7 with pictures, in under 20 MB. That's
with thresholds of up to 16 kPa. Every tick of a dance is simulated, so the deepest lanes take 30
times as long. A cue with a due time is simulated twice. A wait or a hold costs nothing, however long.

## What's proved
These hold for every show, of up to 64 divers and 1,000 kPa. "Could reach" always means by the
divers' thresholds, with any sequence of whole pascals within the limit. src/thresholds.stet has
those definitions.

**The tank**
- The pressure is never over the tank's limit, and no plan asks for more.
- In each tick, every diver moves just as it would alone under the one piston's pressure, and nothing
  else moves it.
- The divers and lamps come to rest after every pressure change, so every show ends. That leaves out
  the drawing, and any wait for the terminal.
- Once a change is over, the simulated divers are where their thresholds say, and the lamps that are
  lit are those of the divers in their requested places.

**The plans**
- A plan, rounded or not, reaches its cue, and nothing could reach it in fewer changes from where the
  divers are.
- The piston makes the plan's changes, in order, and no others.
- Before rounding, a stop is halfway between two edges that are next to each other, but at most 0.5 kPa
  past the highest diver's threshold. An edge is 0, the limit, or a threshold that would move a diver
  from where it is by then. A stop is right on one only if no pressure off them would leave the divers
  in the same places, and then it's the lowest that would.
- No pressure that moves the same divers is further from its nearest edge, unless the stop is already
  0.5 kPa past every diver's threshold. Rounding may lose that margin.
- With `round`, every stop goes to the nearest multiple, with ties going down, as long as the plan
  then stays within the limit and reaches its cue.
- If it wouldn't, each stop goes to the multiple just above or below it, or stays unrounded. Which one
  is only tested, and a stop may stay unrounded even though some other plan is all multiples.
- `round 0.001` changes no stop. That a show with no `round` line does the same is only tested.

**The outcomes**
- A cue's outcome is "reached" only if each diver is at rest in its requested place in the simulation.
- Every cue that could be reached is reached, whatever cues came before it, though it may be late.
- Every other cue's outcome is "no plan". There's always a reason to give, and it's true.
- The summary counts the cues that were reached, late or not. It has a line with the number and name
  of each one that was late or wasn't reached.
- Once a show has been read, and unless output is lost, the exit code is 0 if all of its cues could
  be reached and none was late, and 1 if not.
- It's 0 or 1 only if no write to standard output or standard error failed. With `--schedule`, all the
  summary's lines about cues were then written to standard error.

**The risky stops**
- A move gets an "Unrounded" warning just if its stop isn't a multiple of the step, and then a "No
  margin" one just if a simulated diver's threshold for leaving its place is exactly there.
- The summary ends with a line for each warning, in order. That every move is checked, with the show's
  step, and that its warnings are passed on to the summary, is only tested.

**The timing,** by the simulation's clock
- A cue with a due time and a plan is either reached at exactly that tick, or is late. If it's late,
  it started as soon as it could, and its lateness is exact. A cue with no due time starts as soon as
  it can too, and is never late.
- Every reached cue's hold lasts in full. The piston, the divers and the lamps stay as they are during
  a hold or a wait.
- A cue with no plan takes no time.
- Every move of the piston is passed on for the schedule once, as it begins, and no other move is. The
  piston then moves for exactly as long as was worked out.

**Where the proofs stop**
- They begin with a show that has been read. Of the reading, all that's proved is that a cue's marks
  are taken for the right lanes.
- They end before anything is printed. That the plans, reasons, times, pictures, summary and schedule
  are printed as they were worked out is only tested.
- They're about runs that don't crash. Planning a cue is proved not to, unless its search meets
  billions of masks. That it meets only a few for each diver is only tested, by the largest shows.
  Elsewhere, as in drawing, a few indexes and sums are checked at run time.

## What's only tested
- Before rounding, each change goes to the nearest stop that any shortest plan could use. That's
  compared with a plain search for up to seven divers.
- The printed plans, the stills and the schedule have the pressures that the piston stops at, and
  `--live` shows the rounded stops too.
- A dive takes as long as a floating-point model says, the piston keeps to its speed, and the lamps
  fade at theirs.
- Reading a show, drawing the tank, and putting each cue's plan, times and outcome into words.
  Generated shows go through the whole tool, and what it prints is compared with a plain model.
- `--schedule` prints its whole table and exits with 3 if its lines on standard error are lost.
- Timing changes no plan, and `--live` keeps to real time and fits a terminal that's resized.

The plain model is in src/model.tests. test/largest.py also replays plans and warnings for 64
divers, and times a show that lasts a thousand days.
