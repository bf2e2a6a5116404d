#!/usr/bin/env python3
"""Kills or stalls the Go model's process under the built program, $PROGRAM, partway through a flood."""
import contextlib
import datetime
import itertools
import math
import os
import pathlib
import shutil
import signal
import subprocess
import threading
import time

if not os.path.isdir("/proc/self"):
    pathlib.Path(os.environ["SKIP_FILE"]).write_text("finding the model's process needs /proc")
    raise SystemExit

RATING = pathlib.Path(__file__).parent.parent / "example" / "rating.csv"
COMMAND = [os.environ["PROGRAM"], "--gap-limit", "30m", "rating.csv"]
WITH_WINDOW = COMMAND + ["--window", "20m", "--level-band", "0.05", "--max-jump", "0.1"]


def flood(count):
    start = datetime.datetime(1990, 1, 1)
    for i in range(count):
        when = start + datetime.timedelta(minutes=5 * i + 60 * (i // 50))
        yield f"{when.isoformat()}Z,{2.8 + 2.25 * math.sin(i / 90):.3f}\n".encode()


def children(pid):
    lists = pathlib.Path(f"/proc/{pid}/task").glob("*/children")
    return [int(child) for path in lists for child in path.read_text().split()]


def signal_model(process, how):
    """The program's one child is its runtime's launcher, and the model is that child's child."""
    [launcher] = children(process.pid)
    models = children(launcher)
    assert models
    for pid in models:
        with contextlib.suppress(ProcessLookupError):  # One that crashed earlier may be listed.
            os.kill(pid, how)


def undisturbed(readings, command=COMMAND):
    shutil.copy(RATING, "rating.csv")
    return subprocess.run(command, input=b"".join(readings), stdout=subprocess.PIPE, check=True).stdout


def exchange(process, reading):
    process.stdin.write(reading)
    process.stdin.flush()
    return process.stdout.readline()


def crashes_between_readings_change_nothing(command):
    readings = list(flood(100))
    expected = undisturbed(readings, command)
    with subprocess.Popen(command, stdin=subprocess.PIPE, stdout=subprocess.PIPE) as process:
        record = process.stdout.readline()
        os.remove("rating.csv")
        for index, reading in enumerate(readings):
            if index % 5 == 0:
                signal_model(process, signal.SIGKILL)
                time.sleep(0.05 * (index % 2))  # The crash may or may not have been noticed yet.
            record += exchange(process, reading)
        signal_model(process, signal.SIGKILL)
        record += process.communicate()[0]
    assert record == expected
    assert process.returncode == 0


def crashes_during_calls_change_nothing():
    """Kills the model again and again while it's busy with two years of readings."""
    readings = list(flood(200_000))
    expected = undisturbed(readings)
    with open("record", "wb") as record, open("errors", "wb") as errors:
        process = subprocess.Popen(COMMAND, stdin=subprocess.PIPE, stdout=record, stderr=errors)
    with process:
        # The feed stays open, so the program and its model are there for each kill.
        writer = threading.Thread(target=process.stdin.write, args=[b"".join(readings)])
        writer.start()
        next_kill = 1000
        while next_kill < len(expected) - 100_000 and process.poll() is None:
            time.sleep(0.001)
            if os.path.getsize("record") >= next_kill:
                signal_model(process, signal.SIGKILL)
                next_kill = os.path.getsize("record") + 30_000
        writer.join()
    assert pathlib.Path("record").read_bytes() == expected
    assert process.returncode == 0
    # About one kill in five lands inside a call, and there are hundreds.
    assert b"the model failed" in pathlib.Path("errors").read_bytes()


def a_stall_costs_only_the_flow_that_was_waiting(cure):
    """Stalls the model for one reading. It's then killed, or wakes with those calls still to answer."""
    readings = list(flood(10))
    expected = undisturbed(readings).splitlines(keepends=True)
    expected[4] = b",".join(expected[4].split(b",")[:2]) + b",,,,,,no_flow,model_failed\n"
    with subprocess.Popen(COMMAND, stdin=subprocess.PIPE, stdout=subprocess.PIPE) as process:
        rows = [process.stdout.readline()]
        rows += [exchange(process, reading) for reading in readings[:3]]
        signal_model(process, signal.SIGSTOP)
        try:
            time.sleep(0.5)  # Its threads don't all stop at once.
            rows.append(exchange(process, readings[3]))
        finally:
            signal_model(process, cure)
        rows += [exchange(process, reading) for reading in readings[4:]]
        rest = process.communicate()[0]
    assert rows == expected and rest == b""
    assert process.returncode == 1


def a_hung_model_does_not_spoil_a_whole_record():
    readings = list(flood(3))
    expected = undisturbed(readings)
    with subprocess.Popen(COMMAND, stdin=subprocess.PIPE, stdout=subprocess.PIPE) as process:
        record = process.stdout.readline()
        record += b"".join(exchange(process, reading) for reading in readings)
        signal_model(process, signal.SIGSTOP)
        time.sleep(0.5)
        record += process.communicate()[0]
    assert record == expected
    assert process.returncode == 0, process.returncode


def finish_feed(process):
    process.stdin.close()


def send_bad_line(process):
    process.stdin.write(b"noise\n")
    process.stdin.close()


def cut_feed_file(process):
    """The program is blocked on its full output, far from the end of the file."""
    os.truncate("feed.csv", 0)


def close_record(process):
    process.stdout.close()
    process.stdin.write(b"1990-01-01T00:00:00Z,-9999\n")
    process.stdin.flush()


def the_exit_code_does_not_depend_on_the_model():
    """Each way of ending is prompt, and gives README.md's code, with the model dead or hung."""
    shutil.copy(RATING, "rating.csv")
    # No row needs the model, so none loses its flow.
    out_of_range = b"".join(line.split(b",")[0] + b",-9999\n" for line in flood(50_000))
    endings = [
        ([], finish_feed, 0),
        ([], send_bad_line, 1),
        (["feed.csv"], cut_feed_file, 2),
        ([], close_record, 3),
    ]
    for (feed, end, code), how in itertools.product(endings, [signal.SIGKILL, signal.SIGSTOP]):
        pathlib.Path("feed.csv").write_bytes(out_of_range)
        with subprocess.Popen(COMMAND + feed, stdin=subprocess.PIPE, stdout=subprocess.PIPE) as process:
            process.stdout.readline()
            signal_model(process, how)
            time.sleep(0.5)
            started = time.monotonic()
            end(process)
            if not process.stdout.closed:
                process.stdout.read()
        seconds = time.monotonic() - started  # The runtime would wait 10 for a hung model.
        assert process.returncode == code and seconds < 8, (end.__name__, how.name, process.returncode, seconds)


crashes_between_readings_change_nothing(COMMAND)
crashes_between_readings_change_nothing(WITH_WINDOW)
crashes_during_calls_change_nothing()
a_stall_costs_only_the_flow_that_was_waiting(signal.SIGCONT)
a_stall_costs_only_the_flow_that_was_waiting(signal.SIGKILL)
the_exit_code_does_not_depend_on_the_model()
a_hung_model_does_not_spoil_a_whole_record()
