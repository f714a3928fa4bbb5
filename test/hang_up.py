#!/usr/bin/env python3
"""A helper's input fails while the server is out of reach, and its backlog still gets there."""
import os
import pty
import subprocess
import tty

from harness import MIDNIGHT, Server, report, start_helper

script, terminal = pty.openpty()
tty.setraw(terminal)
lines = [report(MIDNIGHT + 60 * i, window="notes", pulse=True) + "\n" for i in range(30)]
os.write(script, "".join(lines).encode())

helper = start_helper(stdin=terminal, stderr=subprocess.PIPE)
try:
    assert b"no receipt yet" in helper.stderr.readline()
    os.close(script)
    assert b"standard input" in helper.stderr.readline()

    with Server() as server:
        assert helper.wait(timeout=60) == 1
        screens = server.rows("SCREENS 2026-03-02")
        assert screens == ["0:30:00 laptop"], screens
finally:
    helper.kill()
