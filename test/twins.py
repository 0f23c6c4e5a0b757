#!/usr/bin/env python3
"""Strict accounting ignores MAP_NORESERVE. So whatever a program does with such a region, its strict
total has to be what the kernel really charges a twin that does the same without that flag."""
import itertools
from concurrent.futures import ThreadPoolExecutor
from mmap import PROT_EXEC, PROT_READ, PROT_WRITE

from common import MIB, build, measure, reserve

WRITABLE = [PROT_READ | PROT_WRITE, PROT_WRITE]
READ_ONLY = [PROT_READ, PROT_READ | PROT_EXEC]

build()


def report_of(steps):
    """The last buffer makes the region's final state the worst moment."""
    return measure("--limit 100G", reserve(f"{steps} private 200 sleep 1000"), 0)


def compare(history):
    charged = report_of(history)["observed"]["peak"]["bytes"]
    predicted = report_of(f"unreserved {history}")["hypothetical"]["strict_peak"]["bytes"]
    assert abs(predicted - charged) < MIB, (history, charged // MIB, predicted // MIB)


# README.md names the histories that /proc doesn't show, which aren't here.
histories = []
for kind, first in itertools.product(["region", "file-region"], [0, PROT_READ, WRITABLE[0]]):
    start = f"{kind} {first}"
    histories.append(f"{start} read" if first else start)
    histories += [f"{start} protect {last}" for last in WRITABLE]
    histories += [f"{start} protect {WRITABLE[0]} write protect {last}" for last in READ_ONLY]

with ThreadPoolExecutor(8) as pool:
    list(pool.map(compare, histories))
