# Dancing Bottle Divers

This program choreographs a tank of little floating divers that has only one moving control, a
pressure piston. Each diver sinks at one pressure and rises again only at a lower one, so the right
ups and downs of the piston can leave some on the bottom while others float.

You give it a *show*, which lists the divers and the arrangements that you want, called *cues*. It
finds the fewest pressure changes that reach each cue, plays them in a simulated tank and prints the
dance. If a cue can't be reached, it says why.

## A first show
Run `stet build` in this folder, which writes the program to tmp/main. Then give it a show, in a file
or on standard input. This one asks for Ann to float (`^`) while Bo lies on the bottom (`v`). Bo is the
harder one to sink, so the piston sinks them both, and then eases just enough to let Ann up.

```console
$ cat shows/duet.show
limit 10
diver Ann sinks 4 rises 3
diver Bo sinks 5.5 rises 1
cue ^v Bo's solo
$ tmp/main shows/duet.show
Pressures are in kPa. The tank's limit is 10.

lane  diver  sinks at  rises at
   1  Ann           4         3
   2  Bo          5.5         1

Cue 1: Bo's solo  ^v
  Plan: press to 6, ease to 2.

    · ·   ━┳━           · ·   ━┳━           · ·   ━┳━           · *   ━┳━
  │~~~~~│ ┃ │         │~~~~~│ ┃ │         │~~~~~│ ┃ │         │~~~~~│ ┃ │
  │ : o │ ┃ │         │   o │ ┃ │         │   : │ ┃ │         │     │ ┃ │
  │ o   │━┻━│         │     │━┻━│         │   o │━┻━│         │     │━┻━│
  │     │   │         │ :   │   │         │     │   │         │     │   │
  │     │   │         │ o   │   │         │     │   │         │     │   │
  │         │         │         │         │ o       │         │ o o     │
  ╰─────────╯         ╰─────────╯         ╰─────────╯         ╰─────────╯
    1 2                 1 2                 1 2                 1 2
  1.5 s  6 kPa        1.9 s  6 kPa        3.6 s  6 kPa        5.7 s  6 kPa

    · *   ━┳━           · *   ━┳━           · *   ━┳━           * *   ━┳━
  │~~~~~│━┻━│         │~~~~~│━┻━│         │~~~~~│━┻━│         │~O~~~│━┻━│
  │     │   │         │     │   │         │ O   │   │         │     │   │
  │     │   │         │ O   │   │         │ :   │   │         │     │   │
  │ O   │   │         │ :   │   │         │     │   │         │     │   │
  │ :   │   │         │     │   │         │     │   │         │     │   │
  │   o     │         │   o     │         │   o     │         │   o     │
  ╰─────────╯         ╰─────────╯         ╰─────────╯         ╰─────────╯
    1 2                 1 2                 1 2                 1 2
  7.1 s  2 kPa        7.5 s  2 kPa        7.8 s  2 kPa        8.3 s  2 kPa
  Reached at 8.3 s.

Reached 1 of 1 cue.
```

Each pressure change gets a strip of stills, with the piston on the right. `O` is a diver with a full
bubble, `o` is one that's squeezed enough to sink, and `:` is its wake. The lamp above each diver fades
up (`·`, `+`, `*`) while the diver is where the cue wants it.

For a longer show, try shows/harbour.show. In shows/tangle.show, two of the cues have no plan.

## Options and exit codes
You may give one of these options.

- `--quiet` prints the plans and the outcomes, with no pictures.
- `--live` animates the tank in real time. If you resize the terminal, the show goes on in a new
  picture that fits.
- `--schedule` prints only a table of the piston's moves. The summary's lines that name a cue go to
  standard error.

| Exit code | What it means |
|-|-|
| 0 | Every cue was reached, and none was late. |
| 1 | A cue was late or wasn't reached. |
| 2 | The command line was wrong, or the show couldn't be read or had a mistake. |
| 3 | Output was lost. That includes the lines that `--schedule` sends to standard error. |
| 141 | The reader of standard output went away, as `head` does. |

## Writing a show
| Line | What it says |
|-|-|
| `limit KPA` | The pressure may never go above this. |
| `diver NAME sinks KPA rises KPA` | This diver sinks at the first pressure or above, and rises at the second or below. There may be up to 64, each with a one-word name. |
| `cue MARKS NAME` | Reach this arrangement. It has a mark for each diver, `^` to float or `v` to lie on the bottom. |
| `due SECONDS` | Reach the cue above at this time from the show's start. Each due time has to be later than those above it. |
| `hold SECONDS` | Keep everything still for this long once the cue above is reached. |
| `round KPA` | Round the piston's stops to multiples of this step, which is at least 0.001. A show may have one such line, anywhere, and it applies to all the cues. |
| `# WORDS` | This is a comment. |

Pressures are in kPa above the open air's, from 0 to 1000, with up to three decimal places. Times are
from 0 to 86400 seconds, with up to one.

The divers all float at first, with the piston at 0. Every arrangement is possible if their thresholds
nest as Ann's and Bo's do, one pair inside the next, and the limit lets them all sink.

## Choosing a stop
A *stop* is a pressure that the piston goes to. An *edge* is 0, the limit, or a threshold that would
move a diver from where it is by then. So it doesn't matter where a floating diver rises, or a sunken
one sinks. Each stop is halfway between two neighboring edges, to leave a margin on both sides, but it
is at most 0.5 kPa past the highest threshold of any diver.

## Timing a show
Before a cue with a due time, the tank waits as it is, so that the cue is reached on the very tick. If
there isn't time, the cue starts as soon as it can, and the report says how late it was. Waits and
holds take real time only with `--live`.

```console
$ cat shows/timed.show
limit 10
diver Ann sinks 4 rises 3
diver Bo sinks 5.5 rises 1
cue ^v Bo's solo
due 20
hold 4.5
$ tmp/main --quiet shows/timed.show
Pressures are in kPa. The tank's limit is 10.

lane  diver  sinks at  rises at
   1  Ann           4         3
   2  Bo          5.5         1

Cue 1: Bo's solo  ^v
  Plan: press to 6, ease to 2.
  Starts at 11.6 s.
  Reached at 20.0 s, on time.
  Held until 24.5 s.

Reached 1 of 1 cue.
```

The schedule has a row for each pressure change, with the times when the piston starts and stops moving.

```console
$ tmp/main --schedule shows/timed.show
start_s,end_s,from_kpa,to_kpa,cue
11.68,12.88,0,6,1
17.38,18.18,6,2,1
```

## Rounding, and risky stops
Use `round` if your regulator is set in steps. Each plan is worked out as usual, and then each stop goes
to the nearest multiple, or to the lower one if it's exactly halfway. With `round 0.1`, 7.595 becomes
7.6, and 4.75 becomes 4.7. The pictures, the schedule and all the times follow the rounded stops. The
divers' thresholds and the tank's limit aren't rounded.

Rounding never passes the limit or costs a cue. If the nearest multiple would, the stop goes to the
multiple on its other side. If that won't do either, the stop stays unrounded.

The summary ends by naming each stop that would be risky in a real tank, in the order of the stops.
These warnings don't change the exit code.

```console
$ cat shows/risky.show
limit 6.2
round 0.5
diver Ann sinks 4 rises 3
diver Bo sinks 4.4 rises 2
diver Cy sinks 6.1 rises 1
cue v^^ Solo
cue vvv Dive
$ tmp/main --quiet shows/risky.show
Pressures are in kPa. The tank's limit is 6.2.

lane  diver  sinks at  rises at
   1  Ann           4         3
   2  Bo          4.4         2
   3  Cy          6.1         1

Cue 1: Solo  v^^
  Plan: press to 4.
  Reached at 14.6 s.

Cue 2: Dive  vvv
  Plan: press to 6.15.
  Reached at 23.3 s.

Reached 2 of 2 cues.
No margin at 4 in cue 1: Solo
Unrounded stop at 6.15 in cue 2: Dive
```

- **A stop with no margin** is exactly where a floating diver sinks or a sunken one rises. The diver is
  slow to get going there, and a slightly stiffer one would never move. Rounding can put a stop there,
  and so can a threshold that's within a pascal of another, of 0 or of the limit.
- **An unrounded stop** isn't a multiple of the step. Don't round it by hand, since that may pass the
  limit or lose the cue.

## What's proved
`stet prove` proves these of every show that has been read, in any run that doesn't crash. The rule for
when a diver sinks and rises is in src/thresholds.stet, along with what it means to reach a cue.

- **The tank.** The pressure never goes over the limit. Every diver feels the same piston, and nothing
  else moves it. After each change, the divers come to rest where their thresholds say.
- **The plans.** If any whole pascals within the limit could reach a cue, it's reached, in the fewest
  changes from where the divers are, rounded or not. Every other cue has no plan, for a true reason.
- **The outcomes.** A cue counts as reached only when each simulated diver is at rest in its place. The
  summary counts those cues, and names each one that was late or wasn't reached.
- **The stops.** Before rounding, each stop is halfway as described above, wherever there's room between
  the edges. It has the widest margin of any pressure that moves the same divers, unless it's already
  0.5 kPa past every diver's threshold.
- **The rounding.** Every stop goes to its nearest multiple if that plan stays within the limit and
  reaches its cue. Otherwise each goes to a multiple next to it, or stays as it was. A step of 0.001
  changes no stop.
- **The timing.** A cue with a due time and a plan is reached on that very tick, or else it started as
  soon as it could and its lateness is exact. Each reached cue's hold lasts in full, and nothing moves.
- **The exit code.** Unless output is lost, it's 0 if every cue could be reached and none was late, and
  1 if not. It's neither of those if a write failed.

## What's only tested
`stet test --scripts` tests these. Many of the tests compare generated shows with a slow, plain model,
which is in src/model.tests.

- A show's text is read as it was meant, and its mistakes are refused.
- The plans, reasons, times, pictures, summary and schedule are printed as they were worked out.
- Each change goes to the nearest stop that a shortest plan could use, and timing changes no plan.
- A show with no `round` line isn't rounded. Where the nearest multiples won't do, each stop takes the
  better of the other choices.
- Every risky stop gets its warning, and no other stop does.
- The divers, the piston and the lamps move at the right speeds.
- `--live` keeps to real time, and fits its terminal.
- The exit code is 3 for lost warnings, and 141 for a reader that goes away.
- The largest shows run without a crash, and the examples above run as shown.

## How it works
src/main.stet is the command, and src/dance.stet takes each cue through these steps.

1. src/planner.stet searches breadth first over bit masks, backward from the cue, to settle which
   divers each change moves. src/stops.stet chooses the stop that moves them.
2. src/rounding.stet rounds the stops.
3. src/playback.stet times the plan in a copy of the tank if the cue has a due time, and then plays
   it. src/tank.stet and src/lane.stet follow Boyle's law at 50 ticks a second, in integers.
4. src/outcome.stet judges the cue by what the tank then shows.

src/narration.stet or src/schedule.stet prints the dance as it happens, and src/lookout.stet watches
it for risky stops. The longer proofs are in src/proofs/. Tests that go through the whole tool are in
src/main.tests and, by subject, in src/scenes/. The scripts in test/ run the built program.

A thousand random cues for 64 divers take about 3 seconds, or 7 with pictures, in under 20 MB. That's
with thresholds of up to 16 kPa. Every tick of a dance is simulated, so the deepest lanes take 30
times as long. A cue with a due time is simulated twice. A wait or a hold costs nothing, however long.
