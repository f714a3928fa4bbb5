"""The part of the harness that fills a server's memory with labels."""
import itertools
import subprocess
import tempfile
from concurrent.futures import ThreadPoolExecutor

from harness import Server, report, second_at, start_helper

DAY = second_at("2026-01-02")
HELPERS = 24  # Each waits for the disk after every batch, so one alone would take minutes.


def offer(lines):
    """Returns whether the server took them all, or else has made the helper wait."""
    with tempfile.TemporaryFile("w+") as source:
        print(*lines, sep="\n", file=source)
        source.seek(0)
        with start_helper(stdin=source, stderr=subprocess.PIPE) as helper:
            if b"no receipt yet" in helper.stderr.readline():
                helper.kill()
                return False
    assert helper.returncode == 0
    return True


def offer_day(start):
    """Its titles never repeat."""
    lines = [report(at, window=f"acme {at} {'x' * 600}", pulse=True) for at in range(start, start + 86400, 5)]
    with ThreadPoolExecutor(HELPERS) as pool:
        return all(pool.map(offer, [lines[i::HELPERS] for i in range(HELPERS)]))


def fill(start):
    for day in itertools.count(start, 86400):
        if not offer_day(day):
            return


def read_a_day(server):
    assert server.rows("TOTALS 2026-01-02") == ["24:00:00 acme"]
    assert server.rows("TOTALS 2025-06-01") == ["24:00:00 unknown"]
    assert len(server.rows("TIMELINE 2026-01-02")) == 17280
    for verb in ["SCREENS", "STRETCHES", "INTERRUPTIONS", "UNSORTED", "SHEET acme 2026-01-02"]:
        server.rows(f"{verb} 2026-01-02")


def fill_and_bill(memory, start):
    with Server(STET_MEMORY=memory) as server:
        server.tell("RULE acme acme")
        fill(start)
        read_a_day(server)

    with Server(STET_MEMORY=memory) as server:
        read_a_day(server)
        assert server.ask("BILL acme 2026-01-02 2026-01-02") == "OK #2 billed 24.00"
