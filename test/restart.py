#!/usr/bin/env python3
"""Runs the owner's full-length examples of --restart, and starts afresh many times on a long book.

The examples that are quick to run are in src/main.tests.
"""
from pathlib import Path

from common import CHAT, printed, run

assert run(*"- -s 5 --restart 250".split(), text=CHAT) == printed("never_afresh")

Path("chat.txt").write_text(CHAT)
assert run(*"chat.txt -s 7 -p 7 -g 4001 --restart 2000".split()) == printed("twice_afresh")

# This would time out if each fresh start copied the writing.
output = run(*"- -s 1 -p 2 -g 200000 --restart 1".split(), text=CHAT * 500_000)
assert "Started afresh 199,999 times.\nThe best of 800,000 layouts" in output, output
