"""What the scripts share: their inputs and outputs, and the ways to run the built program and to skip."""
import os
import subprocess
import sys
from pathlib import Path
from typing import NamedTuple

PROGRAM = os.path.abspath(os.environ["PROGRAM"])
EXAMPLES = Path(__file__).resolve().parent / "printed"
CHAT = "Back soon, Bob. My bus is six minutes away, at the stop. Can you bring the box of books? I'm in room 12.\n"
MINE = "uq lp dj .'\nas _n tw om\nef hc ry i,\ng? v- kz bx\n"


class Result(NamedTuple):
    exit_code: int
    stdout: str
    stderr: str


def attempt(*arguments, text="", under=()):
    """Runs the program with `text` as its input. `under` is a command to run it by, such as strace."""
    done = subprocess.run([*under, PROGRAM, *arguments], input=text.encode(), capture_output=True, timeout=100)
    return Result(done.returncode, done.stdout.decode(), done.stderr.decode())


def run(*arguments, text=""):
    """Returns what's printed by a run that has to succeed."""
    result = attempt(*arguments, text=text)
    assert result.exit_code == 0, (arguments, result)
    return result.stdout


def printed(name):
    """Returns all that one of the owner's examples has to print."""
    return (EXAMPLES / f"{name}.txt").read_bytes().decode()


def skip(reason):
    Path(os.environ["SKIP_FILE"]).write_text(reason)
    sys.exit()
