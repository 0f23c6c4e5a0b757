#!/usr/bin/env python3
"""Measures real processes with the built program, and checks the totals against what they mapped."""
import os
from pathlib import Path

from common import MIB, SHOWS_SLEEPING_BORROWERS, build, excess, measure, reserve

OVERHEAD = 2  # The most MiB that one small process needs for its own stack, heap and libraries.

build()
is_strict_already = Path("/proc/sys/vm/overcommit_memory").read_text().strip() == "2"


def report_of(steps):
    return measure("--limit 100G", reserve(steps), 0)


def expect(steps, observed, strict, launch, processes=1):
    """The totals are in MiB, without the overhead."""
    report = report_of(steps)
    for extra in excess(report, strict if is_strict_already else observed, strict, launch):
        assert 0 < extra < OVERHEAD * (processes + 1), (steps, report)


expect("private 100 inaccessible 500 sleep 1000", 100, 100, 200)
expect("private 20 unforked 100 sleep 1000", 120, 120, 140)
expect("noreserve 100 sleep 1000", 0, 100, 200)
expect("noreserve 100 touch 1 seal 100 " * 3 + "sleep 1000", 0, 300, 600)
expect("private 30 shared 50 sysv 70 forks 3 [ sleep 1000 ] sleep 1000", 240, 240, 270, processes=4)
expect("private 100 sleep 1000 free 100 private 10 sleep 200", 100, 100, 200)
expect("daemon sleep 200 private 100 sleep 1000", 100, 100, 200)
expect("private 100 outlive 1000", 101, 101, 202)

# The child borrows its parent's memory.
if SHOWS_SLEEPING_BORROWERS:
    expect("private 100 vfork 1000", 100, 100, 200)

for file in ["memfd", "tmpfs"]:
    moment = report_of(f"{file} 60 forks 2 [ sleep 1000 ] sleep 1000")["worst_moment"]
    shared = (moment["shared_observed_bytes"], moment["shared_strict_only_bytes"])
    assert shared == (0, 60 * MIB), moment

# A file in memory keeps its size for as long as any of it is mapped, and no longer.
for file in ["memfd", "tmpfs"]:
    filled = f"{file} 100 {{}} touch 100 sleep 300 free 100 sleep 300"
    for header in ["header", "private-header"]:
        expect(f"{filled.format(header)} shared 100 sleep 300", 100, 200, 200)
    expect(f"{filled.format('header')} close sleep 300 shared 100 sleep 300", 100, 100, 100)

# A private copy is charged as well as the memfd behind it, and only the copy is forked.
expect("private-memfd 60 forks 1 [ sleep 1000 ] sleep 1000", 120, 180, 240, processes=2)

# The largest buffer is filled after it's reserved, so the stacks and the other buffer come first.
ranked = report_of("shared 40 threads 8 private 100 sleep 300 touch 100 sleep 1000")["reservations"]
assert [(row["purpose"], row["count"], row["bytes_each"] // MIB) for row in ranked[:2]] == [
    ("thread_stack", 8, 8),
    ("shared_memory", 1, 40),
], ranked

# Shared memory keeps its size when its end is unmapped, and its pages when their writer exits.
expect("shared 100 sleep 1000 skip 1 free 99 private 100 sleep 1000", 200, 200, 300)
ranked = report_of("shared 100 fork [ touch 90 sleep 1000 ] wait private 20 sleep 1000")["reservations"]
assert [(row["purpose"], row["unused_bytes"] // MIB) for row in ranked[:2]] == [
    ("buffer", 20),
    ("shared_memory", 10),
], ranked

# Close to the kernel's default limit on regions in one process, and then a large family.
pages = 60000 * os.sysconf("SC_PAGESIZE") // MIB
expect("pages 60000 sleep 3000", pages, pages, 2 * pages)
moment = report_of("private 1 forks 499 [ sleep 4000 ] sleep 4000")["worst_moment"]
assert len(moment["processes"]) == 500, len(moment["processes"])
