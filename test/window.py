#!/usr/bin/env python3
"""Runs the built program, $PROGRAM, with a window on noisy floods and on a week of readings."""
import csv
import datetime
import math
import os
import pathlib
import random
import subprocess

RATING = pathlib.Path(__file__).parent.parent / "example" / "rating.csv"
COMMAND = [os.environ["PROGRAM"], "--gap-limit", "2h", RATING, "feed.csv"]
SUGGESTED = ["--window", "15m", "--level-band", "0.05", "--max-jump", "0.1"]  # From README.md.


def when(second):
    return f"{(datetime.datetime(1990, 1, 1) + datetime.timedelta(seconds=second)).isoformat()}Z"


def rows(stages, seconds_apart, options):
    with open("feed.csv", "w") as feed:
        feed.writelines(f"{when(i * seconds_apart)},{stage:.6f}\n" for i, stage in enumerate(stages))
    with open("record.csv", "w") as record:
        subprocess.run(COMMAND + options, stdout=record, check=True)
    with open("record.csv") as record:
        yield from csv.DictReader(record)


def flood(count):
    return [2.75 - 1.75 * math.cos(2 * math.pi * i / count) for i in range(count)]


def noisy_flood():
    """Returns the stages of 48 hours, read every minute with 5 mm of noise, and the flows with none."""
    stages = flood(48 * 60)
    true_flows = [float(row["flow"]) for row in rows(stages, 60, [])]
    noise = random.Random(1)
    return [stage + noise.gauss(0, 0.005) for stage in stages], true_flows


def the_suggested_settings_calm_a_noisy_flood():
    noisy, true_flows = noisy_flood()

    def error_and_limb_changes(options):
        record = list(rows(noisy, 60, options))
        squares = [(float(row["flow"]) / flow - 1) ** 2 for row, flow in zip(record, true_flows)]
        limbs = [row["limb"] for row in record if row["limb"] in ("rising", "falling")]
        return math.sqrt(sum(squares) / len(squares)), sum(a != b for a, b in zip(limbs, limbs[1:]))

    error, changes = error_and_limb_changes([])
    assert error > 0.08 and changes > 1000, (error, changes)
    error, changes = error_and_limb_changes(SUGGESTED)
    assert error < 0.015 and changes < 20, (error, changes)


def codes_do_not_cost_a_flood_its_corrections():
    """One line in twenty is a missing-value code."""
    noisy, true_flows = noisy_flood()
    chance = random.Random(2)
    coded = [-9999 if chance.random() < 0.05 else stage for stage in noisy]

    def error_and_uncorrected_share(options):
        record = list(rows(coded, 60, options))
        assert [row["flow"] == "" for row in record] == [stage == -9999 for stage in coded]
        given = [(row, flow) for row, flow in zip(record, true_flows) if row["flow"]]
        squares = [(float(row["flow"]) / flow - 1) ** 2 for row, flow in given]
        uncorrected = sum(row["status"] == "uncorrected" for row, _ in given)
        return math.sqrt(sum(squares) / len(given)), uncorrected / len(given)

    error, share = error_and_uncorrected_share(SUGGESTED)
    assert error > 0.019 and share > 0.3, (error, share)
    error, share = error_and_uncorrected_share(SUGGESTED + ["--missing", "-9999"])
    assert error < 0.015 and share < 0.005, (error, share)


def a_week_of_seconds_takes_each_rate_from_an_hour_before():
    count = 7 * 24 * 3600
    for second, row in enumerate(rows(flood(count), 1, ["--window", "1h"])):
        assert row["time"] == when(second), row
        assert row["rate_from"] == (when(max(second - 3600, 0)) if second >= 1800 else ""), row
    assert second == count - 1


the_suggested_settings_calm_a_noisy_flood()
codes_do_not_cost_a_flood_its_corrections()
a_week_of_seconds_takes_each_rate_from_an_hour_before()
