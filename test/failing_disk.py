#!/usr/bin/env python3
"""Has the real system fail a save's syncs, by strace, and checks what's said of the file."""
import os
import shutil
import subprocess
import sys
from pathlib import Path

RUN = [os.environ["PROGRAM"], "-s", "2", "--save", "mine.keys"]
STRACE = ["strace", "-o", "/dev/null"]
MINE = "uq lp dj .'\nas _n tw om\nef hc ry i,\ng? v- kz bx\n"

if not shutil.which("strace") or subprocess.run([*STRACE, "true"]).returncode != 0:
    Path(os.environ["SKIP_FILE"]).write_text("it needs strace, and the right to use it")
    sys.exit()

file = Path("mine.keys")
shown = subprocess.run(RUN, capture_output=True, check=True).stdout
winner = file.read_text()
assert winner.startswith("u' rm fj .b")

# The first sync is of the new file, and the second is of its folder, after the rename.
for error in ["EIO", "ENOSPC"]:
    for before in [MINE, winner]:
        for sync, after, message in [
            (1, before, "keybreed: can't save: \"mine.keys\": "),
            (2, winner, "keybreed: mine.keys was saved, but the disk reported an error\n"),
        ]:
            file.write_text(before)
            done = subprocess.run([*STRACE, "-e", f"inject=fsync:error={error}:when={sync}", *RUN], capture_output=True)
            assert (done.returncode, done.stdout, file.read_text()) == (2, shown, after), done
            assert message in done.stderr.decode(), done
