#!/bin/sh
# Runs each example in README.md, and checks that its output begins with the lines that are shown.
set -eu
project=$(cd "$(dirname "$0")/.." && pwd)
ln -s "$project/examples" examples
mkdir out
ln -s "$PROGRAM" out/leakfind

python3 - "$project/README.md" <<'PYTHON'
import re
import subprocess
import sys
import textwrap

# An example is an indented command, and any indented or blank lines up to the next command.
with open(sys.argv[1]) as readme:
    examples = re.findall(r"^    \$ (.*)\n((?:    (?!\$).*\n|\n)*)", readme.read(), re.MULTILINE)
assert examples, "README.md has no examples"

for command, lines in examples:
    shown = textwrap.dedent(lines).rstrip()
    result = subprocess.run(command, shell=True, capture_output=True, text=True)
    if result.stderr or not result.stdout.startswith(shown):
        sys.exit(f"{command}\nREADME.md shows:\n{shown}\nIt gave:\n{result.stdout}{result.stderr}")
PYTHON
