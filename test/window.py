#!/usr/bin/env python3
"""Runs the built program, $PROGRAM, with a window on a noisy flood and on a week of readings."""
import csv
import datetime
import math
import os
import pathlib
import random
import subprocess

RATING = pathlib.Path(__file__).parent.parent / "example" / "rating.csv"
COMMAND = [os.environ["PROGRAM"], "--gap-limit", "2h", RATING, "feed.csv"]
SUGGESTED = ["--window", "15m", "--level-band", "0.05", "--max-jump", "0.1"]  # From README.md.


def when(second):
    return f"{(datetime.datetime(1990, 1, 1) + datetime.timedelta(seconds=second)).isoformat()}Z"


def rows(stages, seconds_apart, options):
    with open("feed.csv", "w") as feed:
        feed.writelines(f"{when(i * seconds_apart)},{stage:.6f}\n" for i, stage in enumerate(stages))
    with open("record.csv", "w") as record:
        subprocess.run(COMMAND + options, stdout=record, check=True)
    with open("record.csv") as record:
        yield from csv.DictReader(record)


def flood(count):
    return [2.75 - 1.75 * math.cos(2 * math.pi * i / count) for i in range(count)]


def the_suggested_settings_calm_a_noisy_flood():
    """A flood of 48 hours, read every minute with 5 mm of noise, is compared with one that has none."""
    stages = flood(48 * 60)
    true_flows = [float(row["flow"]) for row in rows(stages, 60, [])]
    noise = random.Random(1)
    noisy = [stage + noise.gauss(0, 0.005) for stage in stages]

    def error_and_limb_changes(options):
        record = list(rows(noisy, 60, options))
        squares = [(float(row["flow"]) / flow - 1) ** 2 for row, flow in zip(record, true_flows)]
        limbs = [row["limb"] for row in record if row["limb"] in ("rising", "falling")]
        return math.sqrt(sum(squares) / len(squares)), sum(a != b for a, b in zip(limbs, limbs[1:]))

    error, changes = error_and_limb_changes([])
    assert error > 0.08 and changes > 1000, (error, changes)
    error, changes = error_and_limb_changes(SUGGESTED)
    assert error < 0.015 and changes < 20, (error, changes)


def a_week_of_seconds_takes_each_rate_from_an_hour_before():
    count = 7 * 24 * 3600
    for second, row in enumerate(rows(flood(count), 1, ["--window", "1h"])):
        assert row["time"] == when(second), row
        assert row["rate_from"] == (when(max(second - 3600, 0)) if second >= 1800 else ""), row
    assert second == count - 1


the_suggested_settings_calm_a_noisy_flood()
a_week_of_seconds_takes_each_rate_from_an_hour_before()
