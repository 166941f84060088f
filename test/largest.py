#!/usr/bin/env python3
# Runs 64 divers through the built program, $PROGRAM, and replays the printed plans by the thresholds.
import os
import random
import re
import subprocess

rng = random.Random(1)


def check(divers, limit, cue_count, options):
    """Pressures are in pascals, and each diver is a pair (sinks at, rises at)."""
    cues = ["".join(rng.choice("^v") for _ in divers) for _ in range(cue_count)]
    lines = [f"limit {limit / 1000}"]
    lines += [f"diver d{i} sinks {s / 1000} rises {r / 1000}" for i, (s, r) in enumerate(divers)]
    lines += [f"cue {marks} Random" for marks in cues]
    output = subprocess.run(
        [os.environ["PROGRAM"], *options],
        input="\n".join(lines),
        stdout=subprocess.PIPE,
        encoding="utf-8",
        check=True,
    ).stdout

    plans = re.findall(r"^  Plan: (.*)$", output, re.MULTILINE)
    assert len(plans) == cue_count
    places = ["^"] * len(divers)
    for marks, plan in zip(cues, plans):
        for kpa in re.findall(r"to (\d+(?:\.\d+)?)", plan):
            pressure = round(float(kpa) * 1000)
            assert 0 <= pressure <= limit
            for i, (sinks_at, rises_at) in enumerate(divers):
                if pressure >= sinks_at:
                    places[i] = "v"
                if pressure <= rises_at:
                    places[i] = "^"
        assert "".join(places) == marks

    assert output.endswith(f"Reached {cue_count} of {cue_count} cues.\n")


# A long show, in which all 2^64 arrangements can be reached.
check([(10_000 + 100 * i, 9000 - 100 * i) for i in range(64)], 20_000, 1000, ["--quiet"])

# The highest pressures and the deepest lanes, with thresholds a pascal apart.
check([(999_937 + i, 63 - i) for i in range(64)], 1_000_000, 10, [])
