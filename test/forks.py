#!/usr/bin/env python3
"""Follows the forks of real processes, whose parents move on or exit."""
import shutil
import subprocess

from common import MIB, build, measure

build("ctl", "rig", "boot")

# Without address randomization, all three programs have their memory in the same places.
layouts = [[]]
if shutil.which("setarch") and subprocess.run(["setarch", "-R", "true"]).returncode == 0:
    layouts.append(["setarch", "-R"])


def expect_forkers(layout, command, forkers):
    names = ["boot", "ctl", "rig", "worker"]
    options = "--limit 128M " + " ".join(f"--no-fork {name}" for name in names)
    plan = measure(options, command, None, wrapper=layout)["plan"]
    assert [change["process"] for change in plan["changes"] if change["unsafe"]] in forkers, (layout, command, plan)
    assert plan["verdict"] == "unsafe", plan


launcher = "./boot private 30 sleep 300 fork [ sleep 600 ]"
daemon = "./ctl private 30 sleep 300 fork [ sleep 300 ]"
for layout in layouts:
    expect_forkers(layout, f"{launcher} exec ./ctl sleep 700", [["boot"]])
    expect_forkers(layout, f"{launcher} sleep 300 name ctl sleep 400", [["boot"]])
    expect_forkers(layout, f"./rig adopt spawn [ {daemon} ] wait", [["ctl"]])
    expect_forkers(layout, "./ctl private 30 sleep 300 fork [ name worker sleep 300 ] wait", [["ctl"]])

    # No sample can tell whether this fork came before the new name or after it.
    expect_forkers(layout, f"{launcher} name ctl sleep 700", [["boot", "ctl"], ["boot"]])

assert measure("--limit 128M --no-fork ctl", f"{launcher} exec ./ctl sleep 700", None)["plan"]["verdict"] == "fits"
assert measure("--limit 128M --no-fork rig", f"./rig adopt spawn [ {daemon} ] wait", None)["plan"]["verdict"] == "fits"


def expect_unused(layout, steps, unused):
    """Checks both rankings of a 100 MiB buffer, whose owner forks and exits. The child takes `steps`.
    Huge pages may round the buffer's use up by 2 MiB."""
    command = f"./ctl inaccessible 10 private 100 sleep 300 fork [ {steps} ]"  # The gap keeps it from merging.
    for _ in range(10):  # Now and then, the worst moment has a parent and its child together.
        report = measure("--limit 1G --ignore rig --shrink 7M=1M", command, None, wrapper=layout)
        if len(report["worst_moment"]["processes"]) == 1:
            break

    for rows in [report["reservations"], report["plan"]["cut_next"]["reservations"]]:
        if unused == 0:
            assert all(row["bytes_each"] < MIB for row in rows), (layout, steps, rows)
        else:
            assert rows[0]["bytes_each"] == 100 * MIB, (layout, steps, rows)
            assert 0 <= unused * MIB - rows[0]["unused_bytes"] <= 2 * MIB, (layout, steps, rows)


# A buffer's use includes that of the copies in later forks, until they load a program.
for layout in layouts:
    expect_unused(layout, "touch 100 sleep 300", 0)
    expect_unused(layout, "touch 30 sleep 300", 70)
    expect_unused(layout, "exec ./boot private 60 touch 60 sleep 300", 100)
expect_unused([], "fork [ touch 100 sleep 300 ]", 0)
expect_unused([], "sleep 300 fork [ touch 100 sleep 300 ]", 0)
expect_unused([], "name rig touch 100 sleep 300", 0)
