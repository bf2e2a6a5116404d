#!/usr/bin/env python3
"""Gives the built program, $PROGRAM, a line of 300 MB in a file, a named pipe and standard input."""
import os
import pathlib
import select
import subprocess
import sys

RATING = pathlib.Path(__file__).parent.parent / "example" / "rating.csv"
COMMAND = [os.environ["PROGRAM"], "--gap-limit", "30m", RATING]
PIPES = {"stdout": subprocess.PIPE, "stderr": subprocess.PIPE}
LINE_BYTES = 300_000_000
READING = b"\n2020-01-05T06:00:00Z,3\n"
ROW = b"2020-01-05T06:00:00Z,3,64.722,,,64.722,,uncorrected,first_reading"


def expect_report(process, reason):
    assert select.select([process.stderr], [], [], 30)[0], "the line wasn't reported"
    report = process.stderr.readline()
    assert report.startswith(b"loopflow: line 1: left out: " + reason), report


def expect_only_the_next_row(process):
    assert process.stderr.read() == b""
    assert process.stdout.read().splitlines()[1:] == [ROW]
    _, status, usage = os.wait4(process.pid, 0)
    assert os.waitstatus_to_exitcode(status) == 1
    peak_bytes = usage.ru_maxrss * (1 if sys.platform == "darwin" else 1024)
    assert peak_bytes < LINE_BYTES / 4, peak_bytes


def send_live(process, feed, start, reason):
    """The report has to come before any more than `start` is sent."""
    with feed:
        feed.write(start)
        feed.flush()
        expect_report(process, reason)
        for _ in range(LINE_BYTES // 1_000_000):
            feed.write(b"x" * 1_000_000)
        feed.write(READING)
    expect_only_the_next_row(process)


os.mkfifo("pipe")
for start, reason in [(b"#" * 4097, b"it's too long"), (b"# logger\r2", b"it has a CR inside it")]:
    with open("file", "wb") as file:
        file.write(start)
        file.seek(LINE_BYTES)  # This leaves a hole, which reads as zeros and takes no space.
        file.write(READING)
    with subprocess.Popen(COMMAND + ["file"], **PIPES) as process:
        expect_report(process, reason)
        expect_only_the_next_row(process)

    with subprocess.Popen(COMMAND + ["pipe"], **PIPES) as process:
        send_live(process, open("pipe", "wb"), start, reason)

    with subprocess.Popen(COMMAND, stdin=subprocess.PIPE, **PIPES) as process:
        send_live(process, process.stdin, start, reason)
