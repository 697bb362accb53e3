#!/usr/bin/env python3
"""Runs README.md's example, and compares what it prints with what README.md shows."""
import contextlib
import os
import pathlib
import re
import signal
import subprocess

readme = (pathlib.Path(__file__).parent.parent / "README.md").read_text(encoding="utf-8")


def block(language):
    [text] = re.findall(f"```{language}\n(.*?)```", readme, re.DOTALL)
    return text.replace("7000", os.environ["PORT"])


# The test runner has already built the program.
example = block("bash").replace("stet build\n", "").replace("tmp/main", '"$PROGRAM"')
shell = subprocess.Popen(
    ["bash", "-e", "-c", example],
    env=os.environ | {"TMPDIR": os.getcwd()},
    stdout=subprocess.PIPE,
    text=True,
    start_new_session=True,
)
try:
    printed, _ = shell.communicate(timeout=60)
finally:
    with contextlib.suppress(ProcessLookupError):
        os.killpg(shell.pid, signal.SIGKILL)  # An example that fails leaves its server running.

assert shell.returncode == 0 and printed == block("text"), printed
