#!/usr/bin/env python3
"""Checks what the two reports say of real processes."""
from common import MIB, build, expect_real_peaks, measure, run, shell

build("ctl", "boot")

for size, limit in [("1M", MIB), ("1MB", MIB), ("1024K", MIB), ("1048576", MIB), ("1.5G", 1610612736)]:
    assert measure(f"--limit {size}", "./ctl sleep 300", None)["limit_bytes"] == limit, size

# --top cuts the text's lists short, and not the JSON's.
family = "./ctl private 30 sleep 300 spawn [ ./boot private 20 sleep 300 ] wait"
text = run("--limit 1G --top 1", family).stdout
processes, ranking = [section.splitlines()[2:] for section in text.split("\n\n")[-2:]]
assert len(processes) == 2 and " ctl " in processes[0] and "(1 more)" in processes[1], text
assert len(ranking) == 1 and ranking[0].endswith("1 x 30.0 MiB buffer"), text

report = measure("--limit 1G --top 1", family, 0)
assert [process["name"] for process in report["worst_moment"]["processes"]] == ["ctl", "boot"], report
assert [row["bytes_each"] // MIB for row in report["reservations"][:2]] == [30, 20], report

# Only the command's own exit status is the run's.
report = measure("--limit 64M", shell("./ctl private 30 sleep 300 exit 7; exit 0"), 0)
assert report["verdict"] == "fits" and report["run"]["exit_code"] == 0, report
expect_real_peaks(report, 30, 30, 60, processes=2)
