#!/usr/bin/env python3
"""The server follows her time zone and data folder, and hears a helper that she hasn't upgraded."""
import os
import socket

from harness import PORT, Server

# A build of January 2027 sent this, for the window "notes" at 2026-03-28T23:30:00Z.
OLD_DATAGRAM = (
    b"OD1 laptop BUqXBChgTJFf6yNqs7YZBQP1vclhHhBpTgAdRblcRXMZQ4pOxd1XikmAoigBfcpo3jSRi9IbRxLStZW"
    b"AND15au5L7OXQ8WMuJEGiJOPSpc95OZTcXsf5JfN5tROemr8Hh7HQpKhUbf65x3JdRApzxSBLY7DgFuFzteux951Dd"
    b"RbmYZA6_shY7euySw"
)

with Server("--data", "elsewhere", TZ="CET-1CEST,M3.5.0,M10.5.0/3") as server:
    # The first of these has gone by the time that its receipt is sent.
    for waits in [False, True]:
        with socket.socket(type=socket.SOCK_DGRAM) as helper:
            helper.settimeout(60)
            helper.sendto(OLD_DATAGRAM, ("127.0.0.1", PORT))
            assert not waits or helper.recv(65536).startswith(b"OD1 laptop ")

    # The clocks go forward that night.
    timeline = server.rows("TIMELINE 2026-03-29")
    assert timeline == [
        "2026-03-29 00:00:00 0:30:00 unknown",
        "2026-03-29 00:30:00 0:01:00 unknown unsorted laptop window notes",
        "2026-03-29 00:31:00 22:29:00 unknown",
    ], timeline
    assert os.listdir(".") == ["elsewhere"]
