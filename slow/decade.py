#!/usr/bin/env python3
"""Bills the most days and makes the most bills that the limits allow, and times each command. Run
it in an empty folder, with PROGRAM and PORT set."""
import itertools
import os
import sys
from datetime import date, timedelta

sys.path.insert(0, os.path.join(os.path.dirname(os.path.abspath(__file__)), "..", "test"))
from harness import LONGEST_LABEL, Server, report, second_at, send, timed, while_reporting

DAYS = [date(2010, 1, 1) + timedelta(i) for i in range(11 * 366)]
FIRST_CALL = second_at("2010-01-01 09:00")


def year(number):
    return f"acme {DAYS[366 * number]} {DAYS[366 * number + 365]}"


def bill_again(server, number):
    day = DAYS[0] - timedelta(1)
    server.tell(f"FIX {day} 09:00 10:00 {'away' if number % 2 else 'book'}")
    return server.ask(f"BILL book {day} {day}")


with Server() as server:
    for day in DAYS:
        server.tell(f"FIX {day} 09:00 09:07 acme")
    calls = [f"{day}".ljust(LONGEST_LABEL, "x") for day in DAYS]
    send("laptop", [report(FIRST_CALL + 86400 * i, call=it) for i, it in enumerate(calls)])
    for number in range(10):
        timed(f"BILL for year {number + 1}", lambda: server.tell(f"BILL {year(number)}"))

    seconds = itertools.count(second_at("2025-01-01 12:00"))
    sheet = timed("SHEET", lambda: while_reporting(lambda: server.rows(f"SHEET {year(10)}"), seconds))
    assert len(sheet) == 368 and sheet[-2] == "total 42:42:00 42.75", sheet[-2]
    assert server.ask(f"BILL acme {DAYS[3660]} {DAYS[3660]}").startswith("ERR full")

    # Every day changes, so the sheet and the bill have the most rows, with the longest reminders.
    for day in DAYS:
        server.tell(f"FIX {day} 09:07 09:08 acme")
    sheet = timed("the longest SHEET", lambda: server.rows(f"SHEET {year(10)}"))
    assert [row.split()[4] for row in sheet[:-2]] == calls
    number = timed("the longest BILL", lambda: server.tell(f"BILL {year(0)}")).split()[1]
    assert server.rows(f"BILLS {number}")[:-1] == sheet[:3660]
    server.tell(f"UNDO {number}")

    replies = timed("4,991 BILL", lambda: [bill_again(server, number) for number in range(4991)])
    assert all(reply.startswith("OK") for reply in replies[:-1]) and replies[-1].startswith("ERR full")

with Server() as server:
    bills = timed("BILLS", lambda: server.rows("BILLS"))
    assert len(bills) == 5000 and sum(float(row.split()[-1]) for row in bills) == 3660 * 7 / 60
