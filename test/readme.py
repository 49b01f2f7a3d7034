#!/usr/bin/env python3
"""Follows the example in README.md, with the commands and the output that it shows."""
import os
import re
import subprocess
import textwrap
from pathlib import Path

from terminal import Program

readme = (Path(__file__).parent.parent / "README.md").read_text()
example = readme.split("## An example\n")[1].split("\n## ")[0]
setup, limits = (textwrap.dedent(block) for block in re.findall(r"(?:^    .*\n)+", example, re.M))

os.mkdir("tmp")
subprocess.run(["sh", "-e"], input=setup, text=True, check=True)
with Program("tmp/demo") as program:
    program.wait_for("600.00 600.00")
    program.press("e150\r")
    program.wait_for("lock 150.00")
    program.press("s")
    program.wait_for("Saved Acme's limits for 3 days: 900.00 in all.")
    program.quit()

printed = subprocess.check_output(["cut", "-d,", "-f1-4", "tmp/demo/limits.csv"], text=True)
assert printed == limits, printed
