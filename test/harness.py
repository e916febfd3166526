"""What the scripts here share. It has no #! line, so it isn't run as one of them."""
import os
import subprocess
import time
from pathlib import Path

PROGRAM = os.environ["PROGRAM"]
MB = 1_000_000


def save(path, text, times=1):
    """Writes the text that many times over, in a folder that needn't exist yet."""
    Path(path).parent.mkdir(parents=True, exist_ok=True)
    with open(path, "w", encoding="utf-8") as file:
        for _ in range(times):
            file.write(text)


def run(args, code=0, limit=None):
    """Runs the built program, which has to exit with `code`, and within `limit` seconds if that's given."""
    done = subprocess.run([PROGRAM, *args], capture_output=True, encoding="utf-8", timeout=limit)
    assert done.returncode == code, done
    return done


def timed(args, code=0, limit=None):
    """Like `run`, but returns what the program printed and how many seconds it took."""
    start = time.monotonic()
    printed = run(args, code, limit).stdout
    return printed, time.monotonic() - start
