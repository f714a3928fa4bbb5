#!/usr/bin/env python3
"""A bill keeps its dates in another time zone, and the time that moves is on the next sheet."""
from harness import Server, report, second_at, send

START = second_at("2026-03-02 22:30")

with Server() as server:
    server.tell("RULE acme acme")
    hour = [report(at, window="acme/main.c", pulse=True) for at in range(START, START + 3600, 5)]
    send("laptop", hour + [report(START + 3600)])
    assert server.ask("BILL acme 2026-03-02 2026-03-02") == "OK #2 billed 1.00"

with Server(TZ="CET-1") as server:
    sheet = server.rows("SHEET acme 2026-03-02 2026-03-03")
    assert sheet == [
        "2026-03-02 changed -0:30:00 -0.50 acme/main.c",
        "2026-03-03 new 0:30:00 0.50 acme/main.c",
        "total 0:00:00 0.00",
        "unsorted 0:00:00",
    ], sheet
    assert server.rows("BILLS 2") == ["2026-03-02 new 1:00:00 1.00 acme/main.c", "total 1:00:00 1.00"]
