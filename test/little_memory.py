#!/usr/bin/env python3
"""However little memory her data leaves, each request gets its right answer, or else gets ERR
memory and changes nothing. The data is stored with plenty, as if by an earlier version."""
import shutil

from harness import Server, files_with
from harness_memory import DAY, offer_day

READS = [
    *(f"{verb} 2026-01-02" for verb in ["TOTALS", "SCREENS", "STRETCHES", "INTERRUPTIONS", "TIMELINE", "UNSORTED"]),
    "SHEET acme 2026-01-01 2026-01-05",
    "RULES",
    "FIXES 2026-01-02",
    "BILLS",
]
CHANGES = ["BILL acme 2026-01-02 2026-01-02", "FIX 2026-01-02 09:00 10:00 book", "RULE book chapter", "UNDO 1", "PRIVATE health xxx"]


def answer(server, line):
    """Returns none for ERR memory."""
    reply = server.ask(line)
    if reply.startswith("ERR memory "):
        return None
    assert reply.startswith("OK"), (line, reply)
    return [reply] + [server.read() for _ in range(int(reply.split()[1]) if line in READS else 0)]


with Server("--data", "filled") as server:
    server.tell("RULE acme acme 176731")  # That matches the first two hours or so.
    assert offer_day(DAY)
    right = {line: answer(server, line) for line in READS}

refused = {}
for megabytes in [38, 42, 48, 56, 64, 128]:
    shutil.copytree("filled", "data")
    with Server(STET_MEMORY=f"{megabytes}M") as server:
        read = {line: answer(server, line) for line in READS}
        assert all(read[line] in [None, right[line]] for line in READS), megabytes
        changed = {line: answer(server, line) for line in CHANGES}
        assert bool(files_with("xxx")) == (changed["PRIVATE health xxx"] is None), megabytes
        refused[megabytes] = [line for line, reply in (read | changed).items() if reply is None]

    # With plenty again, it's as if she'd made just the changes that were accepted.
    shutil.copytree("filled", "model")
    with Server("--data", "model") as server:
        assert all(answer(server, line) == reply for line, reply in changed.items() if reply), megabytes
        expected = [answer(server, line) for line in READS]
    with Server() as server:
        assert [answer(server, line) for line in READS] == expected, megabytes
    shutil.rmtree("data")
    shutil.rmtree("model")

assert "TOTALS 2026-01-02" in refused[38] and refused[128] == [], refused
