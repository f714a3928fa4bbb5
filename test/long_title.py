#!/usr/bin/env python3
"""On a network that drops large datagrams, a long title holds up no other report."""
from harness import ENV, Server, report, second_at, send, start_relay

NINE = second_at("2026-03-02 09:00")
LONGEST_NAME = "s" * 32
ENV[f"STET_KEY_{LONGEST_NAME.upper()}"] = "another-key-0123456789abcdef"


def lets_back(receipt):
    assert len(receipt) <= 1200
    return True


def work(screen, labels):
    """Reports each window and call for 5 seconds, from 09:00."""
    lines = [report(NINE + 5 * i, window=window, call=call, pulse=True) for i, (window, call) in enumerate(labels)]
    send(screen, lines + [report(NINE + 5 * len(labels))], port, timeout=60)


port = start_relay(lambda datagram: 1 if len(datagram) <= 1200 else 0, lets_back)

for folder, title in [("letters", "acme " + "x" * 895), ("backslashes", "\\" * 500)]:
    with Server("--data", folder) as server:
        server.tell("RULE acme acme")
        work("laptop", [(title if i == 720 else "acme/main.c", None) for i in range(3 * 720)])
        totals = server.rows("TOTALS 2026-03-02")
        assert totals == ["20:59:00 unknown", "3:00:00 acme", "0:01:00 away"], totals

with Server() as server:
    server.tell("RULE acme acme")
    parts = [
        ("acme " + "x" * 345, "acme " + "y" * 345),
        ("x" * 1000, "acme standup"),
        ("x" * 1000, "y" * 1000),
        ("acme/main.c", " " * 1000),
    ]
    work(LONGEST_NAME, [part for part in parts for _ in range(120)])
    seen = [row.split(LONGEST_NAME + " ")[1] for row in server.rows("TIMELINE 2026-03-02")[1:5]]
    assert seen == ["call acme " + "y" * 345, "call acme standup", "call (too long)", "window acme/main.c"], seen
    totals = server.rows("TOTALS 2026-03-02")
    assert totals == ["23:19:00 unknown", "0:30:00 acme", "0:10:00 calls", "0:01:00 away"], totals
