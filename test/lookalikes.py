#!/usr/bin/env python3
"""Measures a static program that's locked in memory, whose forks have just its own code resident.
The argument says how many times to run each case, and slow/launches.sh asks for more."""
import json
import os
import shutil
import subprocess
import sys
from pathlib import Path

MIB = 1 << 20
RUNS = int(sys.argv[1]) if len(sys.argv) > 1 else 2


def skip(reason):
    Path(os.environ["SKIP_FILE"]).write_text(reason)
    sys.exit(0)


if not shutil.which("cc"):
    skip("there's no C compiler")
if subprocess.run("echo 'int main() {}' | cc -static -o empty -x c -", shell=True).returncode:
    skip("there's no static C library")

source = Path(__file__).with_name("reserve.c")
subprocess.run(["cc", "-static", "-pthread", "-o", "static", source], check=True)
if subprocess.run("./static lock 1 private 150".split()).returncode:
    skip("this user may not lock that much memory")


def expect(steps, promised, launch, exit_code):
    """The totals are in MiB, to which the stacks, heaps and programs may add 4."""
    shell = ["sh", "-c", f"./static {steps}; exit $?"]
    command = [os.environ["PROGRAM"], "--json", "--limit", "220M", "--interval", "1ms", *shell]
    for _ in range(RUNS):
        outcome = subprocess.run(command, stdout=subprocess.PIPE, timeout=100)
        report = json.loads(outcome.stdout)
        for peak, mapped in [
            (report["observed"]["peak"], promised),
            (report["hypothetical"]["launch_peak"], launch),
        ]:
            assert 0 < peak["bytes"] - mapped * MIB <= 4 * MIB, (steps, mapped, report)
        assert outcome.returncode == exit_code, (steps, outcome.returncode, report)


def locked_fork(setup):
    """The tool is suspended while the child sets up, so it never sees the two with different code.
    The rest goes by samples and not by the clock, so a busy machine changes nothing. `samples 2`
    lasts for one whole sample, and a third lets the tool finish the one that it was suspended in."""
    return f"lock 1 private 100 suspend $PPID busy-fork 1 lock 1 {setup} resume $PPID samples 3"


# Rule 7: borrowers add nothing.
expect("lock 1 private 100 spawns 1000", 100, 200, exit_code=0)
expect("lock 1 private 100 vforks 1000", 100, 200, exit_code=0)
expect("private 100 helper 10", 110, 210, exit_code=0)

# That holds while another thread upsets the peak size. Not every kernel shows a sleeping borrower.
if Path("/proc/self/wchan").exists() and Path("/proc/thread-self/children").exists():
    expect("private 100 remaps 4 vfork 1000", 101, 202, exit_code=0)

# Rule 8: a fork counts in the first sample if its code or its peak size differs, and otherwise
# within README.md's bounds.
expect(locked_fork("private 50"), 250, 400, exit_code=1)
expect("private 100 busy-fork 1 samples 3", 200, 300, exit_code=3)
expect(locked_fork("") + " parent-works 40 samples 2 works 40 samples 2", 200, 300, exit_code=3)
