#!/usr/bin/env python3
"""Runs README.md's example on the built server, and expects the output that's shown there."""
import os
import re
import subprocess
from pathlib import Path

readme = (Path(__file__).resolve().parent.parent / "README.md").read_text()


def block(language):
    text = re.search(f"```{language}\n(.*?)```", readme, re.DOTALL)[1]
    return text.replace("7000", os.environ["PORT"])


script = block("bash").removeprefix("stet build\n").replace("tmp/main", '"$PROGRAM"')
command = ["timeout", "60", "bash", "-c", script]
output = subprocess.check_output(command, text=True, env=os.environ | {"TMPDIR": os.getcwd()})
assert output == block("text"), f"the example printed:\n{output}"
