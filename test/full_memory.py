#!/usr/bin/env python3
"""Once reports have filled the memory, she can still read and bill a day."""
import itertools
import subprocess
import tempfile
from concurrent.futures import ThreadPoolExecutor

from harness import ENV, PORT, PROGRAM, Server, report

DAY = 1767312000  # 2026-01-02
HELPERS = 24  # Each waits for the disk after every batch, so one alone would take minutes.


def offer(lines):
    """Returns whether the server took them all, or else has made the helper wait."""
    command = [PROGRAM, "send", "--to", f"127.0.0.1:{PORT}", "--screen", "laptop"]
    with tempfile.TemporaryFile("w+") as source:
        print(*lines, sep="\n", file=source)
        source.seek(0)
        with subprocess.Popen(command, env=ENV, stdin=source, stderr=subprocess.PIPE) as helper:
            if b"no receipt yet" in helper.stderr.readline():
                helper.kill()
                return False
    assert helper.returncode == 0
    return True


def offer_day(start):
    """Its titles never repeat."""
    lines = [report(at, window=f"acme {at} {'x' * 600}", pulse=True) for at in range(start, start + 86400, 5)]
    with ThreadPoolExecutor(HELPERS) as pool:
        return all(pool.map(offer, [lines[i::HELPERS] for i in range(HELPERS)]))


def fill(start):
    for day in itertools.count(start, 86400):
        if not offer_day(day):
            return


def read_a_day(server):
    assert server.rows("TOTALS 2026-01-02") == ["24:00:00 acme"]
    assert server.rows("TOTALS 2025-06-01") == ["24:00:00 unknown"]
    assert len(server.rows("TIMELINE 2026-01-02")) == 17280
    for verb in ["SCREENS", "STRETCHES", "INTERRUPTIONS", "UNSORTED", "SHEET acme 2026-01-02"]:
        server.rows(f"{verb} 2026-01-02")


def fill_and_bill(memory, start):
    with Server(STET_MEMORY=memory) as server:
        server.tell("RULE acme acme")
        fill(start)
        read_a_day(server)

    with Server(STET_MEMORY=memory) as server:
        read_a_day(server)
        assert server.ask("BILL acme 2026-01-02 2026-01-02") == "OK #2 billed 24.00"


if __name__ == "__main__":
    fill_and_bill("128M", DAY)
