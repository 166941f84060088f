#!/usr/bin/env python3
# Runs the built program, $PROGRAM, with a standard error that's full, closed or has no reader.
import os
import subprocess

header = "start_s,end_s,from_kpa,to_kpa,cue\n"


def fill():
    os.dup2(os.open("/dev/full", os.O_WRONLY), 2)


def close():
    os.close(2)


def desert():
    reader, writer = os.pipe()
    os.close(reader)
    os.dup2(writer, 2)


def run(source, options, spoil_errors):
    """Returns the exit code and standard output."""
    done = subprocess.run(
        [os.environ["PROGRAM"], *options],
        input=source.replace(" / ", "\n"),
        stdout=subprocess.PIPE,
        stderr=subprocess.DEVNULL,
        encoding="utf-8",
        preexec_fn=spoil_errors,
    )
    return done.returncode, done.stdout


no_plan = "limit 10 / diver A sinks 12 rises 1 / cue v Dive"
late = "limit 10 / diver A sinks 4 rises 1 / cue v Dive / due 1"
unrounded = "round 0.5 / limit 6.2 / diver A sinks 6.1 rises 2 / cue v Dive"
no_margin = "limit 4 / diver A sinks 4 rises 1 / cue v Dive"
flawless = "limit 10 / diver A sinks 4 rises 1 / cue v Dive"

for spoil in [close, desert] + ([fill] if os.path.exists("/dev/full") else []):
    for source, code, rows in [
        (no_plan, 3, ""),
        (late, 3, "0.00,0.90,0,4.5,1\n"),
        (unrounded, 3, "0.00,1.24,0,6.15,1\n"),
        (no_margin, 3, "0.00,0.80,0,4,1\n"),
        (flawless, 0, "0.00,0.90,0,4.5,1\n"),
    ]:
        found = run(source, ["--schedule"], spoil)
        assert found == (code, header + rows), (spoil.__name__, source, found)

        # The other views don't use standard error.
        assert run(source, ["--quiet"], spoil) == run(source, ["--quiet"], None)
