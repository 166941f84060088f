#!/usr/bin/env python3
# Runs 64 divers through the built program, $PROGRAM, and replays the printed plans by the thresholds.
import os
import random
import re
import subprocess

rng = random.Random(1)


def run(lines, options):
    return subprocess.run(
        [os.environ["PROGRAM"], *options],
        input="\n".join(lines),
        stdout=subprocess.PIPE,
        encoding="utf-8",
        check=True,
    ).stdout


def cast_lines(divers, limit):
    """Pressures are in pascals, and each diver is a pair (sinks at, rises at)."""
    lines = [f"diver d{i} sinks {s / 1000} rises {r / 1000}" for i, (s, r) in enumerate(divers)]
    return [f"limit {limit / 1000}", *lines]


def random_marks(divers):
    return "".join(rng.choice("^v") for _ in divers)


def check(divers, limit, cue_count, options, step=None):
    """Returns all the stops of all the plans."""
    cues = [random_marks(divers) for _ in range(cue_count)]
    lines = cast_lines(divers, limit) + [f"cue {marks} Random" for marks in cues]
    if step is not None:
        lines.append(f"round {step / 1000}")
    output = run(lines, options)

    plans = re.findall(r"^  Plan: (.*)$", output, re.MULTILINE)
    assert len(plans) == cue_count
    places = ["^"] * len(divers)
    stops = []
    summary = f"Reached {cue_count} of {cue_count} cues.\n"
    for number, (marks, plan) in enumerate(zip(cues, plans), 1):
        for kpa in re.findall(r"to (\d+(?:\.\d+)?)", plan):
            pressure = round(float(kpa) * 1000)
            assert 0 <= pressure <= limit
            stops.append(pressure)
            thresholds = [s if place == "^" else r for place, (s, r) in zip(places, divers)]
            if step is None:
                below = max(edge for edge in [0, *thresholds] if edge <= pressure)
                above = min(edge for edge in [limit, *thresholds] if edge >= pressure)
                assert pressure == min((below + above) // 2, max(divers)[0] + 500)
            elif pressure % step != 0:
                summary += f"Unrounded stop at {kpa} in cue {number}: Random\n"
            if pressure in thresholds:
                summary += f"No margin at {kpa} in cue {number}: Random\n"
            for i, (sinks_at, rises_at) in enumerate(divers):
                if pressure >= sinks_at:
                    places[i] = "v"
                if pressure <= rises_at:
                    places[i] = "^"
        assert "".join(places) == marks

    assert output.endswith(summary)
    return stops


def check_timing(divers, limit):
    """A cue is due every hour for a day, and then a thousand more are each held for a day."""
    lines = cast_lines(divers, limit)
    for hour in range(1, 25):
        marks = random_marks(divers)
        lines += [f"cue {marks} Chime", f"due {hour * 3600}", "hold 600"]
    lines += [f"cue {marks} Rest", "hold 86400"] * 1000

    output = run(lines, [])
    on_time = re.findall(r"Reached at (\d+)\.0 s, on time", output)
    assert on_time == [str(hour * 3600) for hour in range(1, 25)]
    assert output.endswith(f"Held until {1001 * 86400 + 600}.0 s.\n\nReached 1024 of 1024 cues.\n")

    rows = [row.split(",") for row in run(lines, ["--schedule"]).splitlines()[1:]]
    assert [row[3] for row in rows] == re.findall(r"(?:press|ease) to (\d+(?:\.\d+)?)", output)
    for start, end, _, _, cue in rows:
        hold_ends = 0 if cue == "1" else (int(cue) - 1) * 3600 + 600
        assert hold_ends <= float(start) < float(end) <= int(cue) * 3600


# A long show, in which all 2^64 arrangements can be reached.
nested = [(10_000 + 100 * i, 9000 - 100 * i) for i in range(64)]
check(nested, 20_000, 1000, ["--quiet"])

# The highest pressures and the deepest lanes, with thresholds a pascal apart.
deep = [(999_937 + i, 63 - i) for i in range(64)]
check(deep, 1_000_000, 10, [])

# A step as wide as the gaps between thresholds always has a multiple that will do, though the
# nearest one often won't.
assert all(stop % 100 == 0 for stop in check(nested, 20_000, 300, ["--quiet"], step=100))

# Steps that are too coarse for most stops. The last has a multiple that's over 1000 kPa.
check(nested, 20_000, 300, ["--quiet"], step=500)
check(deep, 1_000_000, 3, ["--quiet"], step=600_000)

# The longest waits and holds. If their ticks were played, this would take hours.
check_timing(nested, 20_000)
