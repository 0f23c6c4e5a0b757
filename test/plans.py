#!/usr/bin/env python3
"""Tries plans on real processes."""
import mmap
import os
import tempfile
from pathlib import Path
from signal import SIGTERM

from common import MIB, SEGMENT_LIST, build, expect_peaks, measure, reserve, run, shell

build()


def expect_plan(report, verdict, strict, launch, applied, processes=1):
    plan = report["plan"]
    assert plan["verdict"] == verdict, report
    assert [change["applied_to"] for change in plan["changes"]] == applied, plan
    expect_peaks(plan, strict, launch, processes)


def first_row(moment):
    row = moment["reservations"][0]
    return row["count"], row["bytes_each"], row["purpose"]


# A process is listed under the name that it takes just before it starts its threads.
options, steps = "--limit 64M --shrink ctl:8M=256K", "name ctl threads 16 sleep 300"
for _ in range(20):
    report = measure(options, reserve(steps), 1)
    expect_peaks(report["hypothetical"], 128, 256)
    expect_plan(report, "fits", 4, 8, [16])
    assert [process["name"] for process in report["worst_moment"]["processes"]] == ["ctl"], report
for ending in ["exit 1", f"signal-parent {SIGTERM:d} sleep 60000"]:
    expect_plan(measure(options, reserve(f"{steps} {ending}"), 1), "unknown", 4, 8, [16])

# Nor is its memory listed under the name of the next program that it loads.
steps = "name loader private 100 sleep 5 exec ./reserve " * 100
expect_plan(measure("--limit 64M -i 1us --shrink loader:100M=20M", reserve(steps), 1), "fits", 20, 40, [1])

# The worst moment is a loader's, and the strict peak is its workers'.
worker = "./reserve name worker threads 2 sleep 1000 & "
family = shell(f"./reserve name loader private 100 sleep 500; {worker * 10} wait")
stacks = (20, 8 * MIB, "thread_stack")
report = measure("--limit 150M", family, 1)
expect_peaks(report["hypothetical"], 160, 200, processes=11)
assert first_row(report)[2] == "buffer" and first_row(report["strict_moment"]) == stacks, report
assert "plan" not in report and "strict_moment" not in measure("--limit 180M", family, 3)

report = measure("--limit 150M --shrink loader:100M=20M", family, 1)
expect_plan(report, "over", 160, 176, [1], processes=11)
assert first_row(report["plan"]["cut_next"]) == stacks, report

options = "--limit 150M --shrink loader:100M=20M --shrink worker:8M=512K"
report = measure(options, family, 1)
expect_plan(report, "fits", 20, 40, [1, 20], processes=2)
assert "loader" in [process["name"] for process in report["plan"]["cut_next"]["processes"]], report
text = run(options, family).stdout
assert text.startswith("OVER:") and "With the plan (hypothetical)\n  FITS:" in text, text

# Pages that are given back before the peak were still needed. The gap keeps the buffers apart.
steps = "private 100 touch 30 sleep 300 give-back 30 sleep 300 inaccessible 10 private 50 sleep 300"
report = measure("--limit 200M --shrink 100M=20M", reserve(steps), 3)
expect_plan(report, "unsafe", 70, 140, [1])
assert 30 * MIB <= report["plan"]["changes"][0]["most_used_bytes"] <= 32 * MIB, report
expect_plan(measure("--limit 200M --shrink 100M=40M", reserve(steps), 3), "fits", 90, 180, [1])

# A shared object is cut once for the whole family, and only by a change that names no process.
sharings = [("shared 40", "")]
if SEGMENT_LIST.exists():
    sharings += [("sysv 40", ""), ("create 40", "remove")]
for sharing, cleanup in sharings:
    hub = reserve(f"name hub {sharing} private 60 forks 2 [ sleep 500 ] wait {cleanup}")
    report = measure("--limit 100M --shrink 40M=10M --shrink hub:60M=20M", hub, 1)
    expect_peaks(report["hypothetical"], 220, 280, processes=3)
    expect_plan(report, "fits", 70, 90, [1, 3], processes=3)
    report = measure("--limit 100M --shrink hub:40M=10M", hub, 1)
    expect_plan(report, "over", 220, 280, [0], processes=3)
    assert all(report["plan"][name] == peak for name, peak in report["hypothetical"].items()), report


def expect_ring(report, verdict, used):
    assert report["plan"]["verdict"] == verdict and report["plan"]["changes"][0]["most_used_bytes"] == used * MIB, report
    unused = [row["unused_bytes"] for row in report["reservations"] if row["bytes_each"] == 40 * MIB]
    assert unused == ([(40 - used) * MIB] if used < 40 else []), report


# A ring's use is all that the family has touched, even if a monitor outside it uses the ring too.
options = "--limit 200M --shrink 40M=25M"
for used, verdict in [(40, "unsafe"), (10, "fits")]:
    with tempfile.TemporaryFile(dir="/dev/shm") as file:
        file.truncate(40 * MIB)
        with mmap.mmap(file.fileno(), 0) as ring:
            ring[: used * MIB] = bytes(used * MIB)
            expect_ring(measure(options, reserve(f"inherited 0 whole touch {used} sleep 300"), 0, stdin=file), verdict, used)
quarters = "fork [ touch 10 sleep 500 ] skip 10 " * 4
expect_ring(measure(options, reserve(f"shared 40 {quarters} wait"), 0), "unsafe", 40)

# posix_spawn isn't a fork, however often it's caught in the act.
big = "name big private 100"
spawner = reserve(f"{big} spawn [ ./reserve name small private 30 sleep 500 ] wait")
report = measure("--limit 200M --no-fork big", spawner, 3)
expect_peaks(report["hypothetical"], 130, 230, processes=2)
expect_plan(report, "fits", 130, 160, [1], processes=2)
report = measure("--limit 200M --no-fork big --no-fork small", spawner, 3)
expect_plan(report, "fits", 130, 130, [1, 1], processes=2)
for steps in ["spawns 3000", "vforks 3000", "threaded-spawns 3000"]:
    report = measure("--limit 150M -i 1us --no-fork big", reserve(f"{big} {steps}"), 3)
    assert report["plan"]["verdict"] == "fits", (steps, report)

# A change that's given twice is listed twice.
report = measure("--limit 48M --no-fork ctl --no-fork ctl", reserve("name ctl private 30 sleep 300"), 3)
expect_plan(report, "fits", 30, 30, [1, 1])

# A fork is one, even if its parent doesn't wait.
for steps in ["sleepers 1 sleep 500", "daemon sleep 500"]:
    report = measure("--limit 1G --no-fork big", reserve(f"{big} {steps}"), 0)
    assert report["verdict"] == "fits" and report["plan"]["verdict"] == "unsafe", (steps, report)

# A change that names its process wins, and nothing is cut twice.
pair = shell("./reserve name a threads 4 sleep 500 & exec ./reserve name b:2 threads 4 sleep 500")
report = measure("--limit 16M --shrink 8M=1M --shrink b:2:8M=256K --shrink 1M=64K", pair, 1)
expect_plan(report, "fits", 5, 9, [4, 4, 0], processes=2)

for plan in [
    ["--shrink", "8M"],
    ["--shrink", "8M=8M"],
    ["--shrink", ":8M=1M"],
    ["--no-fork", ""],
    ["--shrink", "a:8M=1M", "--shrink", "a:8193K=2M"],
]:
    assert run(["--limit", "1G", *plan], "touch started").returncode == 2, plan
    assert not Path("started").exists(), plan

# Close to the kernel's default limit on regions in one process, with every one of them cut.
page = os.sysconf("SC_PAGESIZE")
plan = measure(f"--limit 16M --shrink {page}=0", reserve("single-pages 60000 sleep 3000"), 1)["plan"]
assert plan["changes"][0]["applied_to"] >= 59990 and plan["launch_peak"]["bytes"] < 16 * MIB, plan
