#!/usr/bin/env python3
"""Sends real signals to the built program, and checks which of them still let a run fit."""
import json
import os
import signal
import subprocess
from signal import SIGHUP, SIGINT, SIGTERM

from common import PROGRAM, TIMEOUT, build, reserve, shell, words

build()

# If these were ignored here, as under nohup, the program and its command would ignore them too.
for number in [SIGHUP, SIGINT]:
    signal.signal(number, signal.SIG_DFL)


def is_left(group):
    try:
        os.killpg(group, 0)
        return True
    except ProcessLookupError:
        return False


def expect(options, command, exit_code, named=None):
    """The program runs in a process group of its own, in which it has to leave nobody."""
    for style in [[], ["--json"]]:
        arguments = [PROGRAM, *style, *words(options), *words(command)]
        tool = subprocess.Popen(arguments, stdout=subprocess.PIPE, text=True, start_new_session=True)
        report = tool.communicate(timeout=TIMEOUT)[0]
        assert tool.returncode == exit_code, (arguments, tool.returncode, report)
        assert not is_left(tool.pid), arguments
        for number in [SIGHUP, SIGTERM]:
            assert (number.name in report) == (number == named), (arguments, report)
        if style:
            verdict = {0: "fits", 1: "over", 3: "over_at_launch", 4: "unknown"}[exit_code]
            assert json.loads(report)["verdict"] == verdict, report


# A script's `kill 0` reaches the program too.
expect("--limit 64M", shell("trap 'kill 0' EXIT; sleep 5 & sleep 0.3; exit 1"), 4, SIGTERM)
expect("--limit 64M", shell("sleep 5 & sleep 0.3; trap '' TERM; kill 0; exit 1"), 4, SIGTERM)

# The connection drops before the large buffer is taken.
expect("--limit 64M", reserve(f"sleep 500 signal-parent {SIGHUP:d} sleep 1500 private 100 sleep 500"), 4, SIGHUP)

for limit, after_term, after_int in [("64M", 1, 1), ("150M", 4, 3), ("250M", 4, 0)]:
    steps = "private 100 sleep 500 signal-parent {:d} sleep 60000"
    expect(f"--limit {limit}", reserve(steps.format(SIGTERM)), after_term, SIGTERM)
    expect(f"--limit {limit}", reserve(steps.format(SIGINT)), after_int)

# A run that has been ended on purpose isn't spoiled by the script's cleaning up afterwards.
cleans_up = "trap 'trap \"\" TERM; kill 0; exit' INT TERM; sleep 60 & sleep 0.5;"
expect("--limit 64M --for 1s", shell(f"{cleans_up} wait"), 0)
expect("--limit 64M", shell(f"{cleans_up} kill -INT 0; wait"), 0)

# README.md's ways for a script to clean up, which leave the verdict to its own exit status.
for status, exit_code in [(0, 0), (1, 4)]:
    test = f"sleep 0.5; exit {status}"
    expect("--limit 64M", shell(f"sleep 600 & server=$!; trap 'kill $server' EXIT; {test}"), exit_code)
    kills_group = f"trap 'trap \"\" TERM; kill 0' EXIT; sleep 600 & {test}"
    expect("--limit 64M", ["setsid", "-w", *shell(kills_group)], exit_code)
