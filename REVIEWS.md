# Reviews

## 2027-01-09, after `round` was added
**No bug found.**

### For the owner to decide
The program does what README.md and NOTES.md say in each of these, but they could hurt a user. In the
shows, ` / ` stands for a line break.

1. **A schedule can have a stop that's between the regulator's steps, with no warning and exit code
   0.** This is the open question in NOTES.md. Someone who rounds that row by hand may lose the cue
   or pass the limit. It happens in three ways, each shown here with `round 0.5` and `--schedule`.
   - No multiple will do. `limit 6.2 / diver A sinks 6.1 rises 2 / cue v Dive` stops at 6.15. Going
     to 6 doesn't sink A, and 6.5 is over the limit.
   - Multiples would do, in as few changes. `limit 10 / diver A sinks 4.5 rises 2.5 / diver B sinks
     4.7 rises 1 / diver C sinks 4.8 rises 2.3 / cue ^v^ Solo` stops at 4.75 and 2.5, though 5 and 2
     reach the cue. That's rare: 147 of the 77,026 random plans that had such a stop.
   - Multiples would do, with more changes. `limit 10 / diver A sinks 2.9 rises 2 / diver B sinks 2.7
     rises 1 / cue ^v Solo` stops at 2.8, though 3 and then 1.5 reach the cue. That was 2,568 of
     them. Should the regulator's steps come before the fewest changes?
2. **Rounding can put a stop right on a threshold, which is slow and leaves no margin.** `limit 10 /
   diver A sinks 4 rises 2 / diver B sinks 4.4 rises 1 / cue v^ Solo / due 6` presses to 4.2 and is
   on time. With `round 0.5` it presses to 4 and is 9.76 s late. With no due time, nothing would point
   it out. The ticket asks for that stop, but a real A that's 0.01 kPa stiffer would never sink.

### What was tried
- 6,000 random shows of up to six divers, with steps, due times, holds, shared thresholds and limits
  on a threshold. The plans were compared with a separate forward search, and the times, schedules and
  exit codes with a separate copy of the simulation. All agreed.
- About 350,000 more rounded plans. Each reached its cue in as many changes as before. None had a stop
  that could have been rounded better by itself, or was left unrounded when the thresholds and the
  limit were all a step apart.
- Odd numbers and names, a byte order mark, CR LF, UTF-16, an empty show, the same show twice, a link,
  a folder, the program's own output as its input, and closed or full outputs.
- `--live` in a pipe, and in terminals of 80 by 24, 10 by 8 and no size, and when stopped for two
  seconds or interrupted. It kept to real time.
- 64 divers with 1,000 cues (3 to 8 s), the deepest lanes with the coarsest step, and 100,000 cues for
  three divers (under 1 s). None took more than about 20 MB. Stills of 35 divers fit in 80 columns.

## 2027-01-09, a second look, where the first didn't
**No bug found.**

### For the owner to decide
1. **Even without `round`, a stop can have almost no margin when plenty is to be had.** `limit 10 /
   diver A sinks 4 rises 3 / diver B sinks 8 rises 4.01 / cue v^ Solo / due 6` presses to 4.005, and
   is 3.92 s late. That's closer to A's threshold than you measure. With `rises 3.5` it presses to 6
   and is on time, though B floats throughout either way. With no due time, nothing points it out.
   NOTES.md asks for this: halfway between any two thresholds, and then the nearest. Should a
   threshold count when crossing it would move no diver?
2. **Shrinking the terminal during a `--live` cue fills the screen with broken frames.** Going from
   24 rows to 12 left about 400 stray lines. The next cue or hold was drawn properly, since NOTES.md
   has the terminal measured only then. Pressing Enter, or Ctrl-Z and `fg`, leaves a few stray lines.

Two small departures from the documents' words, which an owner could fairly want:
- With thresholds a pascal apart, the piston may ease one pascal past the nearest stop. `limit 10 /
  diver A sinks 4 rises 0.001 / cue v Down / cue ^ Up` eases to 0, though 0.001 would do.
- If `--schedule` can't write its "Late" or "No plan" lines to standard error, it exits with 1, not 3.

### What was tried
- The pictures, which the first review didn't compare. In 3,000 random shows of up to 64 divers, all
  57,710 stills had the pressure that the schedule gives for their time, and the piston's head in its
  place. Resting divers had the right bubbles, and each cue's last still had its arrangement and lamps.
- The same shows without `round`, and with `round 0.001`, against a build from before the ticket. The
  stills, `--quiet`, `--schedule` and the exit codes were identical. With `round`, no plan changed its
  length, and each stop was as before or at a multiple less than a step away.
- The nearest-stop rule for 8 to 64 divers, which the tests leave out, against a separate search over
  every stop. Of 30,048 changes, 26 were the one-pascal case above, and the rest agreed.
- `--live` in a real terminal, with a hold of 0, "hold still" with a due time, and the upsets above.
- A named pipe, `/dev/stdin`, closed input, input that arrives slowly, odd file names and options.
  Emoji, Persian and wide names, `#` and `due` inside a name, and numbers that would wrap 64 bits.
- The slowest show that I could think of: 64 nested divers in the deepest lanes, a pascal apart, that
  all swap places in each cue. Ten cues took 5 s, for a dance of over 60 hours.
- The 16 cases in ticket.jsonl and examples.jsonl, through the built program.
