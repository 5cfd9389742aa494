#!/bin/sh
# Runs each block of commands in README.md, and compares what it prints with any block right below.
set -eu

python3 - "$(dirname "$0")/../README.md" <<'PYTHON'
import re, subprocess, sys

blocks = re.findall(r"```sh\n(.*?)```\n(?:```text\n(.*?)```)?", open(sys.argv[1]).read(), re.S)
assert blocks
for commands, shown in blocks:
    script = 'rota() { "$PROGRAM" "$@"; }\n' + commands
    ran = subprocess.run(["sh", "-ec", script], capture_output=True, text=True)
    assert ran.returncode == 0 and not ran.stderr, (commands, ran.stderr)
    assert not shown or ran.stdout == shown, (commands, ran.stdout)
PYTHON
