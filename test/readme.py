#!/usr/bin/env python3
"""Runs README.md's examples as they're shown, in a stand-in for the top of the project."""
import subprocess
from pathlib import Path

from common import PROGRAM, TIMEOUT, build

top = Path(__file__).resolve().parent.parent
Path("out").mkdir()
Path("out/promised").symlink_to(PROGRAM)
Path("example").symlink_to(top / "example")
build("out/reserve")

lines = (top / "README.md").read_text().splitlines()
examples = [line.strip() for line in lines if line.startswith("    out/promised ")]
answers = [
    (0, "FITS: it would stay within the limit, even if its largest process forked."),
    (0, ""),  # Its report goes to a file.
    (1, "With the plan (hypothetical)\n  OVER:"),
    (1, "With the plan (hypothetical)\n  FITS:"),
    (0, "Ignored test.sh: applied to "),
]

assert len(examples) == len(answers), examples
for example, (exit_code, text) in zip(examples, answers):
    outcome = subprocess.run(example, shell=True, capture_output=True, text=True, timeout=TIMEOUT)
    assert outcome.returncode == exit_code and text in outcome.stdout and not outcome.stderr, outcome
