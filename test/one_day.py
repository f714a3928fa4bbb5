#!/usr/bin/env python3
"""Three real helpers each claim a working day, over a network that loses and repeats datagrams."""
from concurrent.futures import ThreadPoolExecutor

from harness import MIDNIGHT, Server, files_with, report, send, start_relay

VIEWER, RESULTS = "build-box - Remote Desktop", "Oncology results - Browser"

# From this minute after 09:00, she's at this screen and window, or in this call.
DAY = [
    (0, "laptop", VIEWER, None),
    (90, None, None, "Call with Sam"),
    (110, "laptop", "News - Browser", None),
    (117, "laptop", VIEWER, None),
    (180, None, None, None),
    (240, "desktop", "Chapter 3 - Writer", None),
    (300, "desktop", "Terminal", None),
    (310, "desktop", "Chapter 3 - Writer", None),
    (450, "laptop", RESULTS, None),
]


def lines_of(screen):
    window = "Desktop"
    for second in range(0, 480 * 60, 5):
        _, hers, front, call = [part for part in DAY if part[0] * 60 <= second][-1]
        at = MIDNIGHT + 9 * 3600 + second
        if screen == "cloud":
            yield report(at, window="acme/main.c - Editor", pulse=True)
            continue
        window = front if hers == screen else window
        yield report(at, window=window, pulse=hers == screen, call=call if screen == "laptop" else None)


def copies_of(datagram):
    seen.append(datagram)
    return 0 if len(seen) == 10 else 2


# Each datagram arrives twice, but one of them and one receipt are lost altogether.
seen = []
port = start_relay(copies_of, lambda _: len(seen) != 11)

with Server() as server:
    for line in ["RULE acme acme", "RULE book chapter", "SHARED terminal", "REMOTE cloud build-box"]:
        server.tell(line)
    server.tell("FIX 2026-03-02 16:00 16:30 away")
    with ThreadPoolExecutor() as pool:
        list(pool.map(lambda name: send(name, lines_of(name), port), ["laptop", "desktop", "cloud"]))

    assert not any(b"Oncology" in datagram for datagram in seen)
    assert files_with("Oncology")
    server.tell("PRIVATE health oncology")
    assert not files_with("ncology")

# That server was killed, and this one starts on its data.
with Server() as server:
    totals = server.rows("TOTALS 2026-03-02")
    assert totals == [
        "16:06:05 unknown",
        "3:00:00 book",
        "2:35:55 acme",
        "1:27:05 away",
        "0:30:55 health",
        "0:20:00 calls",
    ], totals
    interruptions = server.rows("INTERRUPTIONS 2026-03-02")
    assert interruptions == [
        "2026-03-02 10:30:00 acme by a call (calls) for 0:20:00 back after 0:27:00"
    ], interruptions

    server.process.terminate()
    assert server.process.wait(timeout=30) == 0
