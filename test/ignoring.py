#!/usr/bin/env python3
"""Leaves a real harness, rig, out of the totals of the product that it tests, ctl."""
import tempfile
from pathlib import Path

from common import MIB, SEGMENT_LIST, build, expect_peaks, expect_real_peaks, measure, run

build("rig", "ctl")


def expect_only_ctl(command, rigs=1, options="", shared=0):
    """With rig ignored, it fits, and all that's left is ctl's 30 MiB and what it shares."""
    report = measure(f"--limit {64 + shared}M --ignore rig {options}", command, 0)
    assert report["verdict"] == "fits" and report["ignored"] == [{"process": "rig", "applied_to": rigs}], report
    expect_real_peaks(report, 30 + shared, 30 + shared, 60 + shared)
    [process] = report["worst_moment"]["processes"]
    assert process["name"] == "ctl" and process["pid"] == report["worst_moment"]["launcher_pid"], report
    owners = {row.get("process") for row in report["reservations"]}
    assert owners == ({"ctl", None} if shared else {"ctl"}), report


ctl = "./ctl private 30 sleep 1000"
plain = f"./rig private 200 spawn [ {ctl} ] wait"
report = measure("--limit 64M", plain, 1)
expect_peaks(report["hypothetical"], 230, 430, processes=2)
assert "ignored" not in report, report
expect_only_ctl(plain)
report = measure("--limit 64M --ignore ri", plain, 1)
expect_peaks(report["hypothetical"], 230, 430, processes=2)
assert report["ignored"] == [{"process": "ri", "applied_to": 0}], report
text = run("--limit 64M --ignore ri --ignore rig", plain).stdout
assert "Ignored ri: matched nothing.\nIgnored rig: applied to 1 process.\n" in text, text
assert "The worst moment: if ctl (pid" in text and text.split().count("rig") == 0, text

# The harness's scratch space is left out, but not a segment that the product attaches.
if SEGMENT_LIST.exists():
    scratch = f"./rig private 200 shared 40 sysv 50 spawn [ {ctl} ] wait"
    expect_peaks(measure("--limit 64M", scratch, 1)["hypothetical"], 320, 520, processes=2)
    expect_only_ctl(scratch)
    expect_only_ctl(f"./rig private 200 create 50 spawn [ {ctl} ] wait remove")
    expect_only_ctl("./rig create 50 sleep 500 name ctl attach remove private 30 sleep 500", shared=50)

# So are its forks.
forking = f"./rig private 200 spawn [ {ctl} ] sleep 300 forks 2 [ sleep 500 ] wait"
expect_peaks(measure("--limit 64M", forking, 1)["hypothetical"], 630, 830, processes=4)
expect_only_ctl(forking, rigs=3)

# Its name applies to zombies too.
expect_only_ctl("./ctl private 30" + " sleep 300 spawn [ ./rig ]" * 3 + " sleep 300", rigs=3)

# A tmpfs file that it has mapped counts in full if the product maps any of it, even privately.
for mapping, size, exit_code in [("whole", 40, 1), ("", 0, 0)]:
    with tempfile.TemporaryFile(dir="/dev/shm") as file:
        file.truncate(40 * MIB)
        command = f"./rig inherited 0 {mapping} sleep 300 spawn [ ./ctl inherited 0 read-only-header sleep 300 ] wait"
        expect_real_peaks(measure("--limit 20M --ignore rig", command, exit_code, stdin=file), 0, size, size)

# It counts once it has become the product.
expect_only_ctl(f"./rig private 200 sleep 500 exec {ctl}")

# It can fail a run, and can't make one long enough.
for command in [f"{plain} exit 1", "./rig private 200 sleep 500"]:
    report = measure("--limit 64M --ignore rig", command, 4)
    assert report["verdict"] == "unknown" and report["ignored"][0]["applied_to"] == 1, report

# It's stopped with the rest.
expect_only_ctl("./rig private 200 spawn [ ./ctl private 30 sleep 60000 ] sleep 60000", options="--for 1s")
programs = {Path(name).resolve() for name in ["rig", "ctl"]}
for folder in Path("/proc").glob("[0-9]*"):
    try:
        assert (folder / "exe").readlink() not in programs, folder
    except OSError:
        pass  # It has gone, or is someone else's.

# No change applies to it.
plan = measure("--limit 32M --ignore rig --shrink 30M=10M --shrink 200M=1M", plain, 3)["plan"]
assert plan["verdict"] == "fits" and [change["applied_to"] for change in plan["changes"]] == [1, 0], plan
expect_peaks(plan, 10, 20)

# But it hides neither the product's fork, nor the use of memory that the two share.
sharing = "./ctl shared 40 fork [ name rig touch 40 sleep 500 ] busy-wait"
plan = measure("--limit 64M --ignore rig --shrink 40M=30M --no-fork ctl", sharing, 0)["plan"]
assert [change["unsafe"] for change in plan["changes"]] == [True, True], plan

for options in [
    ["--ignore", ""],
    ["--ignore", "rig", "--no-fork", "rig"],
    ["--ignore", "rig", "--shrink", "rig:8M=1M"],
]:
    assert run(["--limit", "64M", *options], "touch started").returncode == 2, options
    assert not Path("started").exists(), options

# A large harness: close to the kernel's default limit on regions, and then 500 processes.
expect_only_ctl("./rig single-pages 60000 spawn [ ./ctl private 30 sleep 3000 ] wait")
expect_only_ctl("./ctl private 30 spawn [ ./rig sleepers 499 sleep 3000 ] wait", rigs=500)
