#!/usr/bin/env python3
"""Runs the example in README.md as it's shown there, and checks what it's said to print."""
import os
import re
import subprocess
from pathlib import Path

from common import PROGRAM

readme = (Path(__file__).resolve().parent.parent / "README.md").read_text(encoding="utf-8")
blocks = re.findall(r"^```(sh|text)\n(.*?)^```", readme, re.M | re.S)
assert any(kind == "text" for kind, _ in blocks), "the example is gone"

os.symlink(PROGRAM, "main")
for kind, block in blocks:
    if kind == "sh":
        output = subprocess.check_output(["sh", "-ec", block], encoding="utf-8", timeout=100)
    else:
        for excerpt in block.split("…\n"):
            assert excerpt in output, f"README.md has:\n{excerpt}\nbut it printed:\n{output}"
