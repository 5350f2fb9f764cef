#!/usr/bin/env python3
"""Runs each example in README.md, and checks that it prints just what's shown."""
import re
import subprocess

from program import PROGRAM, PROJECT

readme = (PROJECT / "README.md").read_text(encoding="utf-8")
examples = re.findall(r"^```console\n\$ (.*?)\n(.*?)^```$", readme, re.MULTILINE | re.DOTALL)
assert examples and len(examples) == readme.count("```console"), examples

for command, shown in examples:
    words = [PROGRAM if word == "tmp/main" else word for word in command.split()]
    printed = subprocess.check_output(words, cwd=PROJECT, encoding="utf-8")
    assert printed == shown, f"{command} printed:\n{printed}"
