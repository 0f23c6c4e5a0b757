#!/usr/bin/env python3
"""Measures real processes whose System V segments aren't always attached."""
import atexit
import ctypes
import json
import subprocess
import threading
from signal import SIGCONT, SIGSTOP

from common import MIB, SEGMENT_LIST, build, excess, expect_real_peaks, measure, run, skip

IPC_PRIVATE = IPC_RMID = 0

build("reserve", "rig")
if not SEGMENT_LIST.exists():
    skip("this kernel lists no segments")

libc = ctypes.CDLL(None)
created = []
atexit.register(lambda: [libc.shmctl(segment, IPC_RMID, None) for segment in created])


def create_as_stranger():
    segment = libc.shmget(IPC_PRIVATE, ctypes.c_size_t(100 * MIB), 0o600)
    assert segment >= 0
    created.append(segment)
    return segment


def exists(segment):
    return any(line.split()[1] == str(segment) for line in SEGMENT_LIST.read_text().splitlines())


def expect(limit, steps, promised, launch, exit_code, processes=1, program="./reserve"):
    """The totals are in MiB. Each process may add 1 MiB for its own stack, heap and libraries."""
    outcome = run(f"--json --limit {limit}", f"{program} {steps}")
    created.extend(int(word) for word in outcome.stderr.split() if word.isdigit())
    report = json.loads(outcome.stdout)
    assert all(0 <= extra <= processes for extra in excess(report, promised, promised, launch)), (steps, report)
    assert outcome.returncode == exit_code, (steps, outcome.returncode, report)
    return [(row["purpose"], row["bytes_each"], row["unused_bytes"]) for row in report["reservations"]]


def slowly(*steps):
    return "".join(f"{step} sleep 500 " for step in steps)


steps = slowly("create 100", "attach touch 100", "detach", "private 60", "remove")
ranked = expect("150M", steps, 160, 220, exit_code=1)
assert ranked[0] == ("buffer", 60 * MIB, 60 * MIB), ranked
assert all(purpose != "shared_memory" for purpose, _, _ in ranked), ranked

# One that's never attached counts, keeps no run going, and is left where it is.
ranked = expect("20M", slowly("create 100"), 100, 100, exit_code=1)
assert ranked[0] == ("shared_memory", 100 * MIB, 100 * MIB), ranked
assert exists(created[-1])

# So does one that's made as the program exits.
expect("20M", "sleep 500 create 100", 100, 100, exit_code=1)

# It counts once however many attach it, and no longer once it's freed.
steps = slowly("create 100 attach", "forks 2 [ sleep 500 ] wait", "detach remove", "private 60")
expect("150M", steps, 100, 120, exit_code=0, processes=3)

# A stranger's segment doesn't count, whenever it's made, until a member attaches it.
earlier = create_as_stranger()
threading.Timer(0.5, create_as_stranger).start()
expect("20M", "sleep 1000", 0, 0, exit_code=0)
expect("20M", slowly(f"segment {earlier} attach skip 1 free 99"), 100, 100, exit_code=1)
expect("20M", slowly(f"segment {earlier} attach", "detach", "private 60"), 160, 220, exit_code=1)

# However briefly it does that, the kernel's list names it as the last to have done so.
brief = f"segment {earlier} attach write detach"
for _ in range(10):
    for start in ["", "sleep 100"]:
        expect("64M", f"{start} {brief} sleep 100", 100, 100, exit_code=1)


def attach_as_stranger():
    subprocess.run(["./reserve", *brief.split()], check=True)


# It isn't the family's if a stranger or a harness does, or a harness's child drops it by exec.
product = "private 30 sleep 600"
threading.Timer(0.3, attach_as_stranger).start()
expect("64M", product, 30, 60, exit_code=0)
for steps in [
    f"{brief} sleep 300 spawn [ ./reserve {product} ] wait",
    f"segment {earlier} attach sleep 300 fork [ exec ./reserve {product} ] busy-wait",
    f"sleep 100 create 100 attach fork [ exec ./reserve {product} ] busy-wait",
]:
    expect("64M", steps, 30, 60, exit_code=0, program="--ignore rig ./rig")

# The product's brief use counts after the harness's, unless a sample found the harness attached.
# The tool is suspended for the harness's brief use, so that no sample can find it.
unseen = f"signal-parent {SIGSTOP:d} sleep 100 attach detach signal-parent {SIGCONT:d}"
for use, size, exit_code in [(unseen, 100, 1), ("attach sleep 300 detach", 0, 0)]:
    segment = create_as_stranger()
    product = f"./reserve sleep 300 segment {segment} attach detach sleep 300"
    command = f"./rig sleep 300 segment {segment} {use} sleep 300 spawn [ {product} ] wait"
    expect_real_peaks(measure("--limit 64M --ignore rig", command, exit_code), size, size, size)
