#!/usr/bin/env python3
"""The longest labels and lines, the most days, and as many rules and marks as the limits allow."""
from harness import MIDNIGHT, Server, files_with, report, room_in, send

# The window is withheld, and the call fills the rest of a datagram.
LONGEST_CALL = room_in(window="(too long)", call="", pulse=False)

with Server() as server:
    for i in range(1000):
        server.tell(f"RULE project{i} label {i:04}")
    assert server.ask("RULE one more").startswith("ERR full")

    labels = [f"label {i:04} ".ljust(LONGEST_CALL, "x") for i in range(1000)]
    send("laptop", [report(MIDNIGHT + 60 * i, window=it, call=it) for i, it in enumerate(labels)])
    assert len(server.rows("TOTALS 2026-01-01 2027-01-01")) == 1001
    assert len(server.rows("TIMELINE 2026-03-02")) == 1001
    assert server.rows("STRETCHES 2026-03-01 2026-03-31") == []

    server.tell("UNDO 1")
    server.tell("PRIVATE secret " + labels[0])
    assert not files_with("label 0000")

    for i in range(999):
        server.tell(f"PRIVATE secret hidden {i:04}")
    assert server.ask("PRIVATE one more").startswith("ERR full")
    late = [f"hidden {i:04}".rjust(LONGEST_CALL, "x") for i in range(980, 1000)]
    send("desktop", [report(MIDNIGHT - 3600 + i, window=it, call=it) for i, it in enumerate(late)])
    assert not files_with("hidden 0998") and files_with("hidden 0999")

    assert server.ask("UNDO 9999".ljust(2048)).startswith("ERR missing")
    assert server.ask("SHARED " + "x" * 2048).startswith("ERR line")
