#!/usr/bin/env python3
"""Has the real system fail a save's syncs, by strace, and checks what's said of the file."""
import shutil
import subprocess
from pathlib import Path

from common import MINE, attempt, run, skip

OPTIONS = ["-s", "2", "--save", "mine.keys"]
STRACE = ["strace", "-o", "/dev/null"]

if not shutil.which("strace") or subprocess.run([*STRACE, "true"]).returncode != 0:
    skip("it needs strace, and the right to use it")

file = Path("mine.keys")
shown = run(*OPTIONS)
winner = file.read_text()
assert winner.startswith("u' rm fj .b")

# The first sync is of the new file, and the second is of its folder, after the rename.
for error in ["EIO", "ENOSPC"]:
    for before in [MINE, winner]:
        for sync, after, message in [
            (1, before, "keybreed: can't save: \"mine.keys\": "),
            (2, winner, "keybreed: mine.keys was saved, but the disk reported an error\n"),
        ]:
            file.write_text(before)
            result = attempt(*OPTIONS, under=[*STRACE, "-e", f"inject=fsync:error={error}:when={sync}"])
            assert (result.exit_code, result.stdout, file.read_text()) == (2, shown, after), result
            assert message in result.stderr, result
