#!/usr/bin/env python3
"""Measures real processes as they start others. A wrong answer here comes and goes, so each case
is run several times. The argument says how many, and slow/launches.sh asks for more."""
import json
import os
import shutil
import subprocess
import sys
from concurrent.futures import ThreadPoolExecutor
from pathlib import Path

MIB = 1 << 20
RUNS = int(sys.argv[1]) if len(sys.argv) > 1 else 2

if not shutil.which("cc"):
    Path(os.environ["SKIP_FILE"]).write_text("there's no C compiler")
    sys.exit(0)

source = Path(__file__).with_name("reserve.c")
subprocess.run(["cc", "-pthread", "-o", "reserve", source], check=True)


def measure(arguments):
    command = [os.environ["PROGRAM"], "--json", *arguments.split()]
    outcome = subprocess.run(command, stdout=subprocess.PIPE, timeout=100)
    return outcome.returncode, json.loads(outcome.stdout)


def expect(steps, promised, launch, exit_code, processes, options="--interval 1ms"):
    """The totals are in MiB. Each process may add 1 MiB for its own stack, heap and libraries."""
    for _ in range(RUNS):
        code, report = measure(f"--limit 250M {options} ./reserve {steps}")
        for peak, mapped, overhead in [
            (report["observed"]["peak"], promised, processes),
            (report["hypothetical"]["strict_peak"], promised, processes),
            (report["hypothetical"]["launch_peak"], launch, processes + 1),
        ]:
            assert 0 < peak["bytes"] - mapped * MIB <= overhead * MIB, (steps, mapped, report)
        assert code == exit_code, (steps, code, report)


expect("private 100 spawns 3000", 100, 200, exit_code=0, processes=2)
expect("private 100 vforks 3000", 100, 200, exit_code=0, processes=2)
expect("private 100 threaded-spawns 3000", 104, 208, exit_code=0, processes=5)
expect("private 100 sleepers 1 spawns 3000", 200, 300, exit_code=3, processes=3)
expect("private 100 helper 30", 130, 230, exit_code=0, processes=2, options="")

# A fork counts even if neither it nor its parent ever sleeps, and they have the same code resident.
expect("private 100 workers 1 load-code 1 spin 500", 200, 300, exit_code=3, processes=2, options="")

# A buffer that moves while its process is read is still one buffer.
expect("moves 100", 100, 200, exit_code=0, processes=1)

# The command is started by vfork too, so at first it borrows the tool's own memory.
with ThreadPoolExecutor(4) as pool:
    for code, report in pool.map(measure, ["--limit 64M sleep 0.05"] * (100 * RUNS)):
        assert report["verdict"] not in ("over", "over_at_launch"), report
        assert report["hypothetical"]["strict_peak"]["bytes"] <= MIB, report
        assert all(row["charge"] != "strict_only" for row in report["reservations"]), report
