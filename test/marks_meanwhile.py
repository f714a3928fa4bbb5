#!/usr/bin/env python3
"""Long requests get the answer of some one moment, while she never stops making marks."""
import itertools
import time
from concurrent.futures import ThreadPoolExecutor

from harness import Console, Server, files_with, report, second_at, seconds_in, send, while_reporting

NEW_YEAR = second_at("2026-01-01")
YEAR = "2026-01-01 2026-12-31"
TITLES = 24  # Each has one minute of every day, which is acme's until the title is marked.


def send_title(number):
    title = f"acme title{number:02} {'x' * 700}"
    send("laptop", [report(NEW_YEAR + 86400 * day + 60 * number, window=title, pulse=True) for day in range(365)])


def minutes(duration):
    return seconds_in(duration) // 60


# Each of these returns how many titles were acme's in its answer.
def sheet(rows):
    [a_day] = {row.split()[2] for row in rows[:365]}
    return minutes(a_day)


def bill(console):
    return sheet(console.rows("BILLS " + console.tell(f"BILL acme {YEAR}").split()[1]))


def totals(console):
    times = {row.split()[1]: minutes(row.split()[0]) for row in console.rows(f"TOTALS {YEAR}")}
    assert times["acme"] % 365 == 0 and times["acme"] + times.get("health", 0) == 365 * TITLES, times
    return times["acme"] // 365


def screens_and_unsorted(console):
    assert console.rows(f"SCREENS {YEAR}") == ["146:00:00 laptop"] and console.rows(f"UNSORTED {YEAR}") == []


def mark_during(requests):
    with ThreadPoolExecutor(len(requests)) as pool:
        answers, hidden = [pool.submit(request, Console()) for request in requests], 0
        for count in itertools.takewhile(lambda _: not all(it.done() for it in answers), range(1000)):
            if count % 4 == 3 and hidden < TITLES - 1:
                assert server.tell(f"PRIVATE health title{hidden:02}").endswith(" erased 1")
                assert not files_with(f"title{hidden:02}")
                hidden += 1
            else:
                assert server.tell(f"PRIVATE health clinic{count}").endswith(" erased 0")
            time.sleep(0.5)

    for answer in answers:
        assert answer.result() is None or TITLES - hidden <= answer.result() <= TITLES


with Server() as server:
    # These are slow to look for in the titles. With that, and the requests' sharing one core, each
    # takes longer than the 10 s that the store waits for a read.
    server.tell("RULE acme acme")
    for i in range(999):
        server.tell(f"RULE other {'x' * 60}{i}xxx")
    with ThreadPoolExecutor(TITLES) as pool:
        list(pool.map(send_title, range(TITLES)))

    # These leave small files for the requests to read, which later marks have the store replace.
    for i in range(3):
        send("laptop", [report(NEW_YEAR - 2000 * 86400 + i, window="acme")])
        server.tell(f"PRIVATE health early{i}")

    requests = [lambda it: sheet(it.rows(f"SHEET acme {YEAR}")), bill, totals, totals, screens_and_unsorted]
    while_reporting(lambda: mark_during(requests), itertools.count(NEW_YEAR - 1000 * 86400))
    assert len(server.rows("BILLS")) == 1
