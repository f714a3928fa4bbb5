#!/usr/bin/env python3
"""README.md's example runs as it's shown, and prints what it says."""
import os
import re
import subprocess

from harness import PORT, PROGRAM

with open(os.path.join(os.path.dirname(os.path.abspath(__file__)), "..", "README.md"), encoding="utf-8") as page:
    readme = page.read()
steps = "".join(re.findall(r"```bash\n(.*?)```", readme, re.DOTALL))
[shown] = re.findall(r"```text\n(.*?)```", readme, re.DOTALL)

os.mkdir("tmp")
os.symlink(PROGRAM, "tmp/main")

# Only the ports differ, since the example's may be in use. The server stops even if a step fails.
script = "trap 'kill $! 2>/dev/null; wait' EXIT\n" + re.sub(r"\b740[01]\b", str(PORT), steps)
env = dict(os.environ, TMPDIR=os.getcwd())
printed = subprocess.run(["bash", "-ec", script], env=env, stdout=subprocess.PIPE, text=True, timeout=120).stdout
assert printed == shown, printed
