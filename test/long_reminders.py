#!/usr/bin/env python3
"""Each of the most days that she can bill at once has one of the longest reminders."""
from harness import LONGEST_LABEL, Server, files_with, report, second_at, send

NOON = second_at("2025-01-01 12:00")
YEAR = "acme 2025-01-01 2026-01-01"
labels = [f"acme day {i:03} ".ljust(LONGEST_LABEL, "x") for i in range(366)]


def reminders(rows):
    return [row.split(" ", 4)[4] for row in rows]


with Server() as server:
    server.tell("RULE acme acme")
    send("laptop", [report(NOON + 86400 * i, window=it, pulse=True) for i, it in enumerate(labels)])
    assert reminders(server.rows(f"SHEET {YEAR}")[:-2]) == labels
    assert server.ask(f"BILL {YEAR}") == "OK #2 billed 6.00"

    assert files_with("day 000")
    assert server.ask("PRIVATE secret day 000") == "OK #3 erased 1"
    assert not files_with("day 000")

# That server was killed, and this one starts on its data.
with Server() as server:
    assert reminders(server.rows("BILLS 2")[:-1]) == ["(private)"] + labels[1:]
