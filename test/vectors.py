#!/usr/bin/env python3
"""Checks that the built scorer maps, compares and totals with vector instructions.

A scorer that worked a byte at a time would give the same scores, so no other test could tell. The
program has a copy of it for each kind of processor. This reads those for AVX2 and AVX-512,
whichever this machine has.
"""
import platform
import re
import shutil
import subprocess

from common import PROGRAM, skip

JOBS = {"map": "vpermb|vpshufb", "compare": "vpsubb", "total": "vpdpbusd|vpmaddubsw|vpmaddwd"}
ONE_BYTE_AT_A_TIME = r"pinsrb|pextrb|\bmov[sz]b"


def inner_loops(code):
    """Returns the instructions of each loop that has no other inside it."""
    lines = [(int(at, 16), text) for at, text in re.findall(r"^ *(\w+):\s+(.*)$", code, re.M)]
    jumps = [(int(jump[1], 16), at) for at, text in lines if (jump := re.match(r"j\w+ +(\w+) <", text))]
    loops = [(start, end) for start, end in jumps if lines[0][0] <= start <= end]
    return [
        "\n".join(text for at, text in lines if start <= at <= end)
        for start, end in loops
        if not any(start <= first and last < end for first, last in loops)
    ]


def is_vector_scorer(loop):
    does_each_job = all(re.search(rf"({names}) .*%[yz]mm", loop) for names in JOBS.values())
    return does_each_job and not re.search(ONE_BYTE_AT_A_TIME, loop)


if (platform.system(), platform.machine()) != ("Linux", "x86_64") or not shutil.which("objdump"):
    skip("it needs x86-64 Linux and objdump")

listing = subprocess.check_output(["objdump", "-d", "--no-show-raw-insn", PROGRAM], text=True)
if not re.search(r"#\w+_v3>:", listing):
    skip("a quick build has no vector code, so run `stet test --thorough --scripts`")

copies = dict(re.findall(r"^\w+ <score\.score_all#[0-9a-f]+([^>]*)>:\n((?:.+\n)+)", listing, re.M))
for processor, suffix in [("AVX2", "_v3"), ("AVX-VNNI", ".avx_vnni"), ("AVX-512", ".v4")]:
    assert suffix in copies, f"score_all has no copy for {processor}, only {list(copies)}"
    assert any(map(is_vector_scorer, inner_loops(copies[suffix]))), (
        f"with {processor}, no loop uses vectors to {', '.join(JOBS)}: see `stet asm score_all src/main.stet -v`"
    )
