"""Runs the built program for the scripts, which import this and never each other. PROGRAM is its
path, and PORT a free port."""
import itertools
import json
import os
import socket
import subprocess
import threading
import time
from concurrent.futures import ThreadPoolExecutor
from datetime import datetime, timezone

PROGRAM, PORT = os.environ["PROGRAM"], int(os.environ["PORT"])
TOKEN = "her-token-0123456789abcdef"
ENV = dict(os.environ, TZ="UTC", CONSOLE_TOKEN=TOKEN)
for name in ["LAPTOP", "DESKTOP", "CLOUD"]:
    ENV[f"STET_KEY_{name}"] = f"{name}-key-0123456789abcdef"


class Console:
    def __init__(self):
        self.console = socket.create_connection(("127.0.0.1", PORT), timeout=300).makefile("rwb")
        self.tell(f"AUTH {TOKEN}")

    def ask(self, line):
        self.console.write(line.encode() + b"\n")
        self.console.flush()
        return self.read()

    def read(self):
        return " ".join(self.console.readline().decode().split())

    def tell(self, line):
        reply = self.ask(line)
        assert reply.startswith("OK"), (line, reply)
        return reply

    def rows(self, line):
        return [self.read() for _ in range(int(self.tell(line).split()[1]))]


class Server(Console):
    def __init__(self, *flags, **variables):
        self.flags, self.env = flags, dict(ENV, **variables)

    def __enter__(self):
        command = [PROGRAM, "serve", "--listen", f"127.0.0.1:{PORT}", "--console", str(PORT)]
        self.process = subprocess.Popen([*command, *self.flags], env=self.env, stdout=subprocess.PIPE)
        assert self.process.stdout.readline() == b"ready\n"
        super().__init__()
        return self

    def __exit__(self, *_):
        self.process.kill()
        self.process.wait()


def second_at(date_and_time):
    """Takes YYYY-MM-DD or YYYY-MM-DD HH:MM, in UTC."""
    return int(datetime.fromisoformat(date_and_time).replace(tzinfo=timezone.utc).timestamp())


def seconds_in(duration):
    hours, minutes, seconds = map(int, duration.split(":"))
    return hours * 3600 + minutes * 60 + seconds


def report(second, **fields):
    return json.dumps({"at": datetime.fromtimestamp(second, timezone.utc).isoformat(), **fields})


def room_in(**fields):
    """How many more bytes of labels fit in the laptop's datagram, in a report with these fields."""
    sealed = (1200 - len("OD1 laptop ")) * 3 // 4 - 41  # See Channel.capacity in src/wire.stet.
    batch = {"id": 2**50 - 1, "reports": [{"at": "2026-03-02T09:00:00.000Z", **fields}]}
    return sealed - len(json.dumps(batch, separators=(",", ":")))


MIDNIGHT = second_at("2026-03-02")  # Most scripts report on this day.
LONGEST_LABEL = room_in(window="", pulse=True)


def send_command(screen, port=PORT):
    return [PROGRAM, "send", "--to", f"127.0.0.1:{port}", "--screen", screen]


def send(screen, lines, port=PORT, timeout=600):
    """Returns once the server has confirmed every line."""
    subprocess.run(send_command(screen, port), env=ENV, input="\n".join(lines).encode(), check=True, timeout=timeout)


def start_helper(**streams):
    """Starts the laptop's `send`, for a script that watches it."""
    return subprocess.Popen(send_command("laptop"), env=ENV, **streams)


def start_relay(copies_of, lets_back):
    """Plays a network between the helpers and the server, and returns the port to send to. The
    server gets `copies_of(datagram)` of each, and a helper gets its receipt if `lets_back(receipt)`."""
    outside = socket.socket(type=socket.SOCK_DGRAM)
    outside.bind(("127.0.0.1", 0))

    def relay():
        while True:
            datagram, helper = outside.recvfrom(65536)
            copies = copies_of(datagram)
            if copies == 0:
                continue
            with socket.socket(type=socket.SOCK_DGRAM) as inside:
                inside.settimeout(30)
                for _ in range(copies):
                    inside.sendto(datagram, ("127.0.0.1", PORT))
                receipt = inside.recv(65536)
            if lets_back(receipt):
                outside.sendto(receipt, helper)

    threading.Thread(target=relay, daemon=True).start()
    return outside.getsockname()[1]


def while_reporting(work, seconds):
    """Sends one report after another until the work is done, and returns its result."""
    with ThreadPoolExecutor() as pool:
        result, times = pool.submit(work), [time.monotonic()]
        for second in itertools.takewhile(lambda _: not result.done(), seconds):
            send("laptop", [report(second, window="acme", pulse=True)])
            times.append(time.monotonic())

    # If reports waited for the work, one would take about all of the time.
    longest = max(end - start for start, end in zip(times, times[1:]))
    assert longest < 0.75 * (times[-1] - times[0]), (longest, len(times))
    return result.result()


def timed(name, work):
    began = time.monotonic()
    result = work()
    print(f"{time.monotonic() - began:7.1f} s  {name}", flush=True)
    return result


def files_with(text):
    """The server merges files in the background, so this starts again if one has gone."""
    while True:
        paths = [os.path.join(top, name) for top, _, names in os.walk("data") for name in names]
        try:
            return [path for path in paths if text.encode() in open(path, "rb").read()]
        except FileNotFoundError:
            continue
