#!/usr/bin/env python3
"""Measures real processes as they start others. A wrong answer here comes and goes, so each case
is run several times. The argument says how many, and slow/launches.sh asks for more."""
import sys
from concurrent.futures import ThreadPoolExecutor

from common import MIB, build, excess, measure, reserve

RUNS = int(sys.argv[1]) if len(sys.argv) > 1 else 2

build()


def expect(steps, promised, launch, exit_code, processes, options="--interval 1ms"):
    """The totals are in MiB. Each process may add 1 MiB for its own stack, heap and libraries."""
    for _ in range(RUNS):
        report = measure(f"--limit 250M {options}", reserve(steps), exit_code)
        for extra, overhead in zip(excess(report, promised, promised, launch), [processes, processes, processes + 1]):
            assert 0 < extra <= overhead, (steps, report)


expect("private 100 spawns 3000", 100, 200, exit_code=0, processes=2)
expect("private 100 vforks 3000", 100, 200, exit_code=0, processes=2)
expect("private 100 threaded-spawns 3000", 104, 208, exit_code=0, processes=5)
expect("private 100 sleepers 1 spawns 3000", 200, 300, exit_code=3, processes=3)
expect("private 100 spawn [ ./reserve private 30 sleep 1000 ] wait", 130, 230, exit_code=0, processes=2, options="")

# A fork counts even if neither it nor its parent ever sleeps, and they have the same code resident.
busy = "load-code works 500"
expect(f"private 100 fork [ {busy} ] {busy}", 200, 300, exit_code=3, processes=2, options="")

# A buffer that moves while its process is read is still one buffer.
expect("moves 100", 100, 200, exit_code=0, processes=1)

# The command is started by vfork too, so at first it borrows the tool's own memory.
with ThreadPoolExecutor(4) as pool:
    for report in pool.map(lambda _: measure("--limit 64M", "sleep 0.05", None), range(100 * RUNS)):
        assert report["verdict"] not in ("over", "over_at_launch"), report
        assert report["hypothetical"]["strict_peak"]["bytes"] <= MIB, report
        assert all(row["charge"] != "strict_only" for row in report["reservations"]), report
