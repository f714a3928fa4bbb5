"""Runs the built program for the scripts. PROGRAM is its path, and PORT a free port."""
import json
import os
import socket
import subprocess
from datetime import datetime, timezone

PROGRAM, PORT = os.environ["PROGRAM"], int(os.environ["PORT"])
TOKEN = "her-token-0123456789abcdef"
LONGEST_LABEL = 756  # What `send` can fit in a report from the laptop that has no other label.
ENV = dict(os.environ, TZ="UTC", CONSOLE_TOKEN=TOKEN)
for name in ["LAPTOP", "DESKTOP", "CLOUD"]:
    ENV[f"STET_KEY_{name}"] = f"{name}-key-0123456789abcdef"


class Console:
    def __init__(self):
        self.console = socket.create_connection(("127.0.0.1", PORT), timeout=300).makefile("rwb")
        self.tell(f"AUTH {TOKEN}")

    def ask(self, line):
        self.console.write(line.encode() + b"\n")
        self.console.flush()
        return self.read()

    def read(self):
        return " ".join(self.console.readline().decode().split())

    def tell(self, line):
        reply = self.ask(line)
        assert reply.startswith("OK"), (line, reply)
        return reply

    def rows(self, line):
        return [self.read() for _ in range(int(self.tell(line).split()[1]))]


class Server(Console):
    def __init__(self, *flags, **variables):
        self.flags, self.env = flags, dict(ENV, **variables)

    def __enter__(self):
        command = [PROGRAM, "serve", "--listen", f"127.0.0.1:{PORT}", "--console", str(PORT)]
        self.process = subprocess.Popen([*command, *self.flags], env=self.env, stdout=subprocess.PIPE)
        assert self.process.stdout.readline() == b"ready\n"
        super().__init__()
        return self

    def __exit__(self, *_):
        self.process.kill()
        self.process.wait()


def report(second, **fields):
    return json.dumps({"at": datetime.fromtimestamp(second, timezone.utc).isoformat(), **fields})


def send(screen, lines, port=PORT, timeout=600):
    """Returns once the server has confirmed every line."""
    command = [PROGRAM, "send", "--to", f"127.0.0.1:{port}", "--screen", screen]
    subprocess.run(command, env=ENV, input="\n".join(lines).encode(), check=True, timeout=timeout)


def files_with(text):
    """The server merges files in the background, so this starts again if one has gone."""
    while True:
        paths = [os.path.join(top, name) for top, _, names in os.walk("data") for name in names]
        try:
            return [path for path in paths if text.encode() in open(path, "rb").read()]
        except FileNotFoundError:
            continue
