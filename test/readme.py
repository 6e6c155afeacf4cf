#!/usr/bin/env python3
# Runs the examples in README.md, and checks that each prints what's shown after it.
import os
import re
import subprocess

project = os.path.abspath(os.path.join(os.path.dirname(__file__), ".."))
os.symlink(os.path.join(project, "examples"), "examples")
os.mkdir("tmp")
os.symlink(os.environ["PROGRAM"], "tmp/main")

with open(os.path.join(project, "README.md"), encoding="utf-8") as file:
    examples = re.findall(r"```sh\n(.*?)```\n(?:```text\n(.*?)```)?", file.read(), re.DOTALL)

assert examples
for commands, shown in examples:
    printed = subprocess.run(["sh", "-ec", commands], check=True, stdout=subprocess.PIPE, text=True)
    lines = [r"(?:.*\n)*" if line == "..." else re.escape(line) + "\n" for line in shown.splitlines()]
    assert not shown or re.fullmatch("".join(lines), printed.stdout), commands + printed.stdout
