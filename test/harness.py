"""What the scripts in this folder share. It has no #! line, so `stet test` doesn't run it.

A probe is a small program in probe/, which a script builds with optimization and then measures.
"""
import os
import re
import shutil
import subprocess
import sys
import tempfile
from contextlib import contextmanager
from pathlib import Path


def run(folder, *command, timeout=120):
    """Returns the finished process, or ends the script if the command fails."""
    words = [str(word) for word in command]
    done = subprocess.run(words, cwd=folder, capture_output=True, text=True, timeout=timeout)
    if done.returncode != 0:
        sys.exit(f"{' '.join(words)} failed:\n{done.stdout}{done.stderr}")

    return done


@contextmanager
def built_probe(name):
    """Yields the path of the built probe/NAME.stet, which is alone in a temporary folder."""
    with tempfile.TemporaryDirectory() as folder:
        probe = Path(folder) / name
        run(".", "stet", "build", f"probe/{name}.stet", "-o", probe, timeout=None)
        yield probe


def output(probe, *args):
    """Runs the probe in its own folder, and returns what it prints."""
    return run(probe.parent, probe, *args).stdout


def count_instructions(probe, *args):
    """Returns how many instructions the probe runs, and what it prints.

    This stands for time, since valgrind counts exactly however busy the machine is.
    """
    valgrind = ["valgrind", "--tool=callgrind", "--callgrind-out-file=profile"]
    done = run(probe.parent, *valgrind, probe, *args)
    return int(re.search(r"Collected : (\d+)", done.stderr)[1]), done.stdout


def skip_without_valgrind():
    if not shutil.which("valgrind"):
        Path(os.environ["SKIP_FILE"]).write_text("valgrind isn't installed")
        sys.exit()
