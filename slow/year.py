#!/usr/bin/env python3
"""Loads a year of long days from three screens, with the most rules and corrections, and
times each command. Run it in an empty folder, with PROGRAM and PORT set."""
import os
import sys
import time
from concurrent.futures import ProcessPoolExecutor
from datetime import date, timedelta

sys.path.insert(0, os.path.join(os.path.dirname(os.path.abspath(__file__)), "..", "test"))
from harness import Server, files_with, report, second_at, seconds_in, send, timed

NEW_YEAR = second_at("2026-01-01")
DAYS = int(os.environ.get("DAYS", 365))


def send_day(day):
    for offset, screen in enumerate(["laptop", "desktop", "cloud"]):
        start = NEW_YEAR + day * 86400 + 8 * 3600
        send(screen, (
            report(at, window=f"topic{at // 600 % 40} page {at // 120}", pulse=at // 1800 % 3 == offset)
            for at in range(start, start + 10 * 3600, 5)
        ))


if __name__ == "__main__":
    with Server() as server:
        for i in range(30):
            server.tell(f"RULE project{i % 6} topic{i} page")
        with ProcessPoolExecutor(24) as pool:
            timed(f"{DAYS * 21600} reports", lambda: list(pool.map(send_day, range(DAYS))))

        def read_all():
            for line in ["TOTALS 2026-01-02", "TIMELINE 2026-01-02"]:
                timed(line, lambda: server.rows(line))
            for verb in ["STRETCHES", "INTERRUPTIONS"]:
                timed(f"{verb} for a month", lambda: server.rows(f"{verb} 2026-01-01 2026-01-31"))
            for verb in ["SCREENS", "UNSORTED", "FIXES", "TOTALS"]:
                rows = timed(f"{verb} for a year", lambda: server.rows(f"{verb} 2026-01-01 2026-12-31"))
            assert sum(seconds_in(row.split()[0]) for row in rows) == 365 * 86400
            timed("SHEET for a year", lambda: server.rows("SHEET project1 2026-01-01 2026-12-31"))
            timed("BILL for a year", lambda: server.tell("BILL project1 2026-01-01 2026-12-31"))

        read_all()
        assert files_with("topic35")
        timed("PRIVATE", lambda: server.tell("PRIVATE secret topic35"))
        assert not files_with("topic35")

        days = [date(2026, 1, 1) + timedelta(i % 365) for i in range(50_000)]
        timed("50,000 FIX", lambda: [server.tell(f"FIX {day} 00:00 24:00 away") for day in days])
        assert server.ask("FIX today 00:00 01:00 away").startswith("ERR full")
        timed("970 RULE", lambda: [server.tell(f"RULE other unused {i}") for i in range(970)])
        read_all()
        print([line for line in open(f"/proc/{server.process.pid}/status") if "VmHWM" in line][0])

    began = time.monotonic()
    with Server():
        print(f"{time.monotonic() - began:7.1f} s  a restart")
