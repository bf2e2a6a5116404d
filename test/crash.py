#!/usr/bin/env python3
"""Kills the Go model's process under the built program, $PROGRAM, partway through a flood."""
import contextlib
import datetime
import math
import os
import pathlib
import shutil
import signal
import subprocess
import threading
import time

if not os.path.isdir("/proc/self"):
    pathlib.Path(os.environ["SKIP_FILE"]).write_text("finding the model's process needs /proc")
    raise SystemExit

RATING = pathlib.Path(__file__).parent.parent / "example" / "rating.csv"
COMMAND = [os.environ["PROGRAM"], "--gap-limit", "30m", "rating.csv"]


def flood(count):
    start = datetime.datetime(1990, 1, 1)
    for i in range(count):
        when = start + datetime.timedelta(minutes=5 * i + 60 * (i // 50))
        yield f"{when.isoformat()}Z,{2.8 + 2.25 * math.sin(i / 90):.3f}\n".encode()


def children(pid):
    lists = pathlib.Path(f"/proc/{pid}/task").glob("*/children")
    return [int(child) for path in lists for child in path.read_text().split()]


def kill_model(process):
    """The program's one child is its runtime's launcher, and the model is that child's child."""
    [launcher] = children(process.pid)
    models = children(launcher)
    assert models
    for pid in models:
        with contextlib.suppress(ProcessLookupError):  # One that crashed earlier may be listed.
            os.kill(pid, signal.SIGKILL)


def undisturbed(readings):
    shutil.copy(RATING, "rating.csv")
    return subprocess.run(COMMAND, input=b"".join(readings), stdout=subprocess.PIPE, check=True).stdout


def exchange(process, reading):
    process.stdin.write(reading)
    process.stdin.flush()
    return process.stdout.readline()


def crashes_between_readings_change_nothing():
    readings = list(flood(100))
    expected = undisturbed(readings)
    with subprocess.Popen(COMMAND, stdin=subprocess.PIPE, stdout=subprocess.PIPE) as process:
        record = process.stdout.readline()
        os.remove("rating.csv")
        for index, reading in enumerate(readings):
            if index % 5 == 0:
                kill_model(process)
                time.sleep(0.05 * (index % 2))  # The crash may or may not have been noticed yet.
            record += exchange(process, reading)
        kill_model(process)
        record += process.communicate()[0]
    assert record == expected
    assert process.returncode == 0


def crashes_during_calls_change_nothing():
    """Kills the model again and again while it's busy with two years of readings."""
    readings = list(flood(200_000))
    expected = undisturbed(readings)
    with open("record", "wb") as record, open("errors", "wb") as errors:
        process = subprocess.Popen(COMMAND, stdin=subprocess.PIPE, stdout=record, stderr=errors)
    with process:
        # The feed stays open, so the program and its model are there for each kill.
        writer = threading.Thread(target=process.stdin.write, args=[b"".join(readings)])
        writer.start()
        next_kill = 1000
        while next_kill < len(expected) - 100_000 and process.poll() is None:
            time.sleep(0.001)
            if os.path.getsize("record") >= next_kill:
                kill_model(process)
                next_kill = os.path.getsize("record") + 30_000
        writer.join()
    assert pathlib.Path("record").read_bytes() == expected
    assert process.returncode == 0
    # About one kill in five lands inside a call, and there are hundreds.
    assert b"the model failed" in pathlib.Path("errors").read_bytes()


crashes_between_readings_change_nothing()
crashes_during_calls_change_nothing()
