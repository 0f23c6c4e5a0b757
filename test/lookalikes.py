#!/usr/bin/env python3
"""Measures a static program that's locked in memory, whose forks have just its own code resident.
The argument says how many times to run each case, and slow/launches.sh asks for more."""
import subprocess
import sys

from common import SHOWS_SLEEPING_BORROWERS, build, excess, measure, shell, skip

RUNS = int(sys.argv[1]) if len(sys.argv) > 1 else 2

build("static", is_static=True)
if subprocess.run("./static lock private 150".split()).returncode == 1:
    skip("this user may not lock that much memory")


def expect(steps, promised, launch, exit_code):
    """The totals are in MiB, to which the stacks, heaps and programs may add 4."""
    for _ in range(RUNS):
        report = measure("--limit 220M --interval 1ms", shell(f"./static {steps}; exit $?"), exit_code)
        assert all(0 < extra <= 4 for extra in excess(report, promised, promised, launch)), (steps, report)


def locked_fork(setup="", then=""):
    """The tool is suspended while the child sets up, so it never sees the two with different code.
    The rest goes by samples and not by the clock, so a busy machine changes nothing. `samples 2`
    lasts for one whole sample, and a third lets the tool finish the one that it was suspended in."""
    return f"lock private 100 suspend $PPID fork [ lock {setup} resume $PPID samples 3 {then} ] busy-wait"


# NOTES.md's rule 7: borrowers add nothing.
expect("lock private 100 spawns 1000", 100, 200, exit_code=0)
expect("lock private 100 vforks 1000", 100, 200, exit_code=0)
expect("private 100 spawn [ ./static private 10 sleep 1000 ] wait", 110, 210, exit_code=0)

# That holds while another thread upsets the peak size.
if SHOWS_SLEEPING_BORROWERS:
    expect("private 100 remaps 4 vfork 1000", 101, 202, exit_code=0)

# Rule 8: a fork counts in the first sample if its code or its peak size differs, and otherwise
# within README.md's bounds.
expect(locked_fork(setup="private 50"), 250, 400, exit_code=1)
expect("private 100 fork [ samples 3 ] busy-wait", 200, 300, exit_code=3)
expect(locked_fork(then="parent-works 40 samples 2 works 40 samples 2"), 200, 300, exit_code=3)
