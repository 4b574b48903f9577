#!/usr/bin/env python3
"""Checks that the built program, $PROGRAM, holds the conversation in README.md just as it's shown."""
import pathlib
import re

from partner import transcript

readme = (pathlib.Path(__file__).resolve().parent.parent / "README.md").read_text()
[shown] = re.findall(r"^```\n(.*?)^```", readme, flags=re.M | re.S)
printed = transcript(*re.findall(r"^> (.*)", shown, flags=re.M))
assert printed.rstrip() == shown.rstrip(), printed
