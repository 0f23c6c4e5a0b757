"""What the scripts share: building reserve.c, running the built program, and reading its peaks."""
import json
import os
import shutil
import subprocess
import sys
from pathlib import Path

MIB = 1 << 20
PROGRAM = os.environ["PROGRAM"]
TIMEOUT = 100  # In seconds, for one run.
SEGMENT_LIST = Path("/proc/sysvipc/shm")

# Not every kernel has the files that show a child to be borrowing while it sleeps.
SHOWS_SLEEPING_BORROWERS = Path("/proc/self/wchan").exists() and Path("/proc/thread-self/children").exists()


def skip(reason):
    Path(os.environ["SKIP_FILE"]).write_text(reason)
    sys.exit(0)


def build(name="reserve", *copies, is_static=False):
    """Builds reserve.c in the working folder, under each of the names. Skips the script if it can't."""
    if not shutil.which("cc"):
        skip("there's no C compiler")
    if is_static and subprocess.run("echo 'int main() {}' | cc -static -o empty -x c -", shell=True).returncode:
        skip("there's no static C library")

    flags = ["-pthread", "-static"] if is_static else ["-pthread"]
    subprocess.run(["cc", *flags, "-o", name, Path(__file__).with_name("reserve.c")], check=True)
    for copy in copies:
        shutil.copy(name, copy)


def words(line):
    """Options and commands are either lists, or strings that are split at spaces."""
    return line.split() if isinstance(line, str) else line


def shell(script):
    return ["sh", "-c", script]


def reserve(steps):
    return f"./reserve {steps}"


def run(options, command, wrapper=(), stdin=None):
    """Runs the built program, under a `wrapper` such as setarch if there is one."""
    arguments = [*wrapper, PROGRAM, *words(options), *words(command)]
    return subprocess.run(arguments, stdin=stdin, capture_output=True, text=True, timeout=TIMEOUT)


def measure(options, command, exit_code, **settings):
    """Returns the JSON report. An `exit_code` of None allows any."""
    outcome = run(["--json", *words(options)], command, **settings)
    assert exit_code in (None, outcome.returncode), (exit_code, outcome)
    return json.loads(outcome.stdout)


def excess(report, observed, strict, launch):
    """How far each of the three peaks is above what's given for it. All are in MiB."""
    peaks = [report["observed"]["peak"], report["hypothetical"]["strict_peak"], report["hypothetical"]["launch_peak"]]
    return [peak["bytes"] / MIB - mapped for peak, mapped in zip(peaks, [observed, strict, launch])]


def expect_peaks(peaks, strict, launch, processes=1):
    """Checks a report's "hypothetical" or its "plan". The totals are in MiB. Each process may add
    0.5 MiB of its own, and so may a fork."""
    assert 0 <= peaks["strict_peak"]["bytes"] - strict * MIB <= processes * MIB / 2, (strict, peaks)
    assert 0 <= peaks["launch_peak"]["bytes"] - launch * MIB <= (processes + 1) * MIB / 2, (launch, peaks)


def expect_real_peaks(report, observed, strict, launch, processes=1):
    """Checks all three, with the same tolerance."""
    assert 0 <= report["observed"]["peak"]["bytes"] - observed * MIB <= processes * MIB / 2, (observed, report)
    expect_peaks(report["hypothetical"], strict, launch, processes)
