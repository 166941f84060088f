# Dancing Bottle Divers

A simulated tank of little floating divers, all choreographed by one pressure piston. Each diver
sinks at one pressure and rises again only at a lower one, so the right ups and downs of the piston
can leave some on the bottom while others float. Give it the divers and the arrangements that you
want. It finds the fewest pressure changes for each, plays them in a fixed-point simulation and
prints the dance.

    stet build
    tmp/main shows/harbour.show            # a strip of stills for each pressure change
    tmp/main --live shows/harbour.show     # animated in the terminal, for two minutes
    tmp/main --quiet shows/tangle.show     # only plans and outcomes; two of its cues have no plan

```text
Cue 1: Ebb  vv^^^
  Plan: press to 8.5.

    · · * * *   ━┳━     · · * * *   ━┳━     * · * * *   ━┳━     * * * * *   ━┳━
  │~~~~~O~O~O~│ ┃ │   │~~~~~O~O~O~│ ┃ │   │~~~~~O~O~O~│ ┃ │   │~~~~~O~O~O~│ ┃ │
  │ : o       │ ┃ │   │   o       │ ┃ │   │   :       │ ┃ │   │           │ ┃ │
  │ o         │━┻━│   │           │━┻━│   │   o       │━┻━│   │           │━┻━│
  │           │   │   │ :         │   │   │           │   │   │           │   │
  │           │   │   │ o         │   │   │           │   │   │           │   │
  │               │   │               │   │ o             │   │ o o           │
  ╰───────────────╯   ╰───────────────╯   ╰───────────────╯   ╰───────────────╯
    1 2 3 4 5           1 2 3 4 5           1 2 3 4 5           1 2 3 4 5
  2.4 s  8.5 kPa      3.2 s  8.5 kPa      4.0 s  8.5 kPa      6.1 s  8.5 kPa
  Reached at 6.1 s.
```

`O` is a diver with a full bubble, `o` one that's squeezed enough to sink, and `:` its wake. The lamp
above each diver fades up (`·`, `+`, `*`) while the diver is where the cue wants it.

It exits with 0 if every cue was reached, 1 if one wasn't, 2 for a bad show or command line, and 3 if
output was lost.

## Writing a show
The show comes from the named file, or else standard input.

```text
# Pressures are in kPa above the open air's, from 0 to 1000, with up to three decimal places.
limit 10

# Up to 64 divers, each with a one-word name. They all float at first, with the piston at 0.
diver Ann sinks 4 rises 3
diver Bo sinks 5.5 rises 1

# One mark for each diver, ^ to float and v to lie on the bottom, and then the cue's name.
cue ^v Bo's solo
cue v^ Ann's reply
```

A diver sinks at its first pressure or above, and rises at its second or below. Every arrangement is
possible if the pairs nest like these two, one inside the next, and the limit lets them all sink.

## How it works
- **The search** (src/planner.stet) is breadth first over bit masks. It runs backward from the cue, so
  it never has to list all the arrangements.
- **The simulation** (src/lane.stet, src/tank.stet) follows Boyle's law at 50 ticks a second, in
  integers. It shares no tables with the search, and it alone decides whether a cue was reached.

A thousand random cues for 64 divers take about 3 seconds, or 7 with pictures, in under 20 MB.

## What's proved
- The pressure is never over the tank's limit, and no plan asks for more.
- In each tick, every diver moves just as it would alone under the one piston's pressure.
- Once a pressure change is over, the simulated divers are where their thresholds say. That the
  divers always do come to rest is only tested.
- A cue's outcome is "reached" only if each diver is at rest in its requested place in the simulation.
- A cue's outcome is "no plan" only if no sequence of pressures within the limit could reach it, by
  the thresholds, and the reason given is true. That such a reason exists whenever the search comes
  up empty is checked on every call, and the program would panic without one.

## What's only tested
- Plans work and are as short as can be. They're compared with a plain forward search for up to seven
  divers, and replayed for 64.
- A dive takes as long as a floating-point model says, and the lamps follow their divers.
- Reading a show, drawing the tank, and putting outcomes into words, which includes naming
  each cue with no plan.
