#!/usr/bin/env python3
"""Once `send` holds 200,000 reports, her script has to wait, and none of them is lost."""
import os
import select
import subprocess

from harness import MIDNIGHT, Server, report, start_helper

LINES = [report(MIDNIGHT + i, window="notes", pulse=True).encode() + b"\n" for i in range(216_000)]

helper = start_helper(stdin=subprocess.PIPE)
try:
    # Before the backlog is full, a pause only means that the machine is busy.
    written = 0
    while written < len(LINES) and select.select([], [helper.stdin], [], 120 if written < 200_000 else 3)[1]:
        os.write(helper.stdin.fileno(), LINES[written])
        written += 1
    assert 200_000 <= written < len(LINES), written

    with Server() as server:
        helper.communicate(b"".join(LINES[written:]), timeout=600)
        assert helper.returncode == 0
        screens = server.rows("SCREENS 2026-03-02 2026-03-04")
        assert screens == ["60:00:59 laptop"], screens
finally:
    helper.kill()
