#!/usr/bin/env python3
"""Nobody else can read her day from the server's files or the network, and `send` saves nothing."""
import os
import socket
import stat

from harness import MIDNIGHT, PORT, Server, files_with, report, send


def assert_files_are_private():
    assert os.listdir(".") == ["data"], os.listdir(".")
    for top, _, names in os.walk("data"):
        for path in [top] + [os.path.join(top, name) for name in names]:
            try:
                mode = stat.S_IMODE(os.stat(path).st_mode)
            except FileNotFoundError:  # The store has just replaced it.
                continue
            assert mode & 0o077 == 0, (path, oct(mode))


os.umask(0)  # Only the program can now keep its files private.

# The second server starts on the files of one that was killed.
for secret in ["clinic", "lawyer"]:
    with Server() as server:
        send("laptop", [report(MIDNIGHT, window=f"{secret} letter", call="Call with Sam")])
        assert files_with("Call with Sam")
        assert_files_are_private()

        server.tell(f"PRIVATE secret {secret}")  # This rewrites the files.
        assert files_with("Call with Sam")
        assert_files_are_private()

        # A console that listened on every address would answer on this one.
        with socket.socket() as stranger:
            stranger.settimeout(5)
            assert stranger.connect_ex(("127.0.0.2", PORT)) != 0
