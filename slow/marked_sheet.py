#!/usr/bin/env python3
"""Makes four marks during each of six sheets and a bill, which take some 20 s each. Run it in an
empty folder, with PROGRAM and PORT set."""
import itertools
import os
import sys
import time
from concurrent.futures import ProcessPoolExecutor, ThreadPoolExecutor

sys.path.insert(0, os.path.join(os.path.dirname(os.path.abspath(__file__)), "..", "test"))
from harness import Console, Server, report, second_at, send, timed

NEW_YEAR = second_at("2026-01-01")
YEAR = "acme 2026-01-01 2026-12-31"
clinics = itertools.count(1)


def send_day(day):
    start = NEW_YEAR + day * 86400
    send("laptop", (
        report(at, window=f"acme - htop - load {at} - user@workstation: ~/src - Terminal", pulse=True)
        for at in range(start, start + 36000, 5)
    ))


def while_marking(server, work):
    def keep_reporting():
        while not result.done():
            send("desktop", [report(time.time(), window="Inbox", pulse=True)])
            time.sleep(2)

    with ThreadPoolExecutor() as pool:
        result = pool.submit(work)
        reporting = pool.submit(keep_reporting)
        time.sleep(1)
        for _ in range(4):
            assert server.tell(f"PRIVATE health clinic{next(clinics)}").endswith(" erased 0")
        reporting.result()
        return result.result()


if __name__ == "__main__":
    with Server() as server:
        server.tell("RULE acme acme")
        for i in range(1, 1000):
            server.tell(f"RULE other client {i} report")
        with ProcessPoolExecutor(24) as pool:
            list(pool.map(send_day, range(365)))

        for _ in range(6):
            sheet = timed("SHEET", lambda: while_marking(server, lambda: Console().rows(f"SHEET {YEAR}")))
            assert sheet[-2] == "total 3655:34:35 3655.50", sheet[-2]

        reply = timed("BILL", lambda: while_marking(server, lambda: Console().tell(f"BILL {YEAR}")))
        assert reply.endswith(" billed 3655.50") and len(server.rows("BILLS")) == 1, reply
