#!/usr/bin/env python3
"""Reports are confirmed while the longest sheet that she can ask for is worked out and billed."""
import itertools
import time
from concurrent.futures import ThreadPoolExecutor

from harness import Console, Server, files_with, report, second_at, send, while_reporting

NOON = second_at("2025-01-01 12:00")
YEAR = "acme 2025-01-01 2026-01-01"

with Server() as server:
    server.tell("RULE acme acme")
    server.tell("FIX 2024-12-31 09:00 10:00 acme")
    assert server.ask("BILL acme 2024-01-01 2024-12-31") == "OK #3 billed 1.00"

    sheet = while_reporting(lambda: server.rows(f"SHEET {YEAR}"), itertools.count(NOON - 1000 * 86400))
    assert sheet == ["total 0:00:00 0.00", "unsorted 0:00:00"], sheet

    # Each of these adds a minute to a day that's being billed, and they stop only when it is.
    minutes = (NOON + i % 5 * 86400 + i // 5 * 60 for i in itertools.count())
    watcher = Console()
    minutes = itertools.takewhile(lambda _: len(watcher.rows("BILLS")) == 1, minutes)
    assert while_reporting(lambda: server.ask(f"BILL {YEAR} 6"), minutes).startswith("OK #4 billed")
    bill = server.rows("BILLS 4")

    # At most the last report came after the bill.
    left = server.rows(f"SHEET {YEAR}")[-2]
    assert left.split()[1] in ["0:00:00", "0:01:00"], left

    # A long sheet doesn't keep a private label on the disk.
    send("laptop", [report(NOON - 3600, window="Oncology", pulse=True)])
    with ThreadPoolExecutor() as pool:
        sheet = pool.submit(Console().rows, f"SHEET {YEAR}")
        time.sleep(0.2)
        assert server.ask("PRIVATE health oncology") == "OK #5 erased 1"
        assert not files_with("Oncology")
        sheet.result()

# That server was killed, and this one starts on its data.
with Server() as server:
    assert server.rows("BILLS")[0] == "#3 acme 2024-01-01 2024-12-31 15 1.00"
    assert server.rows("BILLS 4") == bill

# Two consoles bill the same year at the same moment.
with Server("--data", "other") as server, ThreadPoolExecutor() as pool:
    server.tell("PRIVATE acme merger")
    start = second_at("2026-03-02 09:00")
    hour = [report(at, window="Merger plan", pulse=True) for at in range(start, start + 3600, 5)]
    send("laptop", hour + [report(start + 3600)])
    replies = pool.map(lambda it: it.ask("BILL acme 2026-01-01 2026-12-31"), [Console(), Console()])
    assert sorted(replies) == ["ERR empty no day has unbilled time", "OK #2 billed 1.00"]
