#!/usr/bin/env python3
"""Reads and bills days on a full server with 512M, and among them one on which three screens
reported every second, with long titles. Run it in an empty folder, with PROGRAM and PORT set."""
import os
import sys
from concurrent.futures import ThreadPoolExecutor

sys.path.insert(0, os.path.join(os.path.dirname(os.path.abspath(__file__)), "..", "test"))
from harness import LONGEST_LABEL, Server, report, send
from harness_memory import DAY, fill, fill_and_bill


def send_part(part):
    screen = ["laptop", "desktop", "cloud"][part % 3]
    send(screen, (
        report(at, window=f"acme {at % 2} ".ljust(LONGEST_LABEL, "x"), pulse=True) if screen == "laptop"
        else report(at, window=f"{screen} {at}")
        for at in range(DAY + part // 3, DAY + 86400, 10)
    ))


fill_and_bill("512M", DAY - 86400)

with Server("--data", "busiest", STET_MEMORY="512M") as server, ThreadPoolExecutor(30) as pool:
    server.tell("RULE acme acme")
    list(pool.map(send_part, range(30)))
    fill(DAY + 86400)
    timeline = server.rows("TIMELINE 2026-01-02")
    assert [len(row.split(" window ")[1]) for row in timeline] == [LONGEST_LABEL] * 86400
    assert server.rows("TOTALS 2026-01-02") == ["24:00:00 acme"]
    for verb in ["SCREENS", "STRETCHES", "INTERRUPTIONS", "UNSORTED", "SHEET acme 2026-01-02"]:
        server.rows(f"{verb} 2026-01-02")
    assert server.ask("BILL acme 2026-01-02 2026-01-02") == "OK #2 billed 24.00"
