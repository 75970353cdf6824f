"""Starts the built server and talks to it, for the scripts in this folder."""
import os
import socket
import subprocess
import time
from concurrent.futures import ThreadPoolExecutor
from contextlib import contextmanager

PORT = int(os.environ["PORT"])
KIOSK_TOKEN, PLANNER_TOKEN = "kiosk-0123456789abcdef", "planner-0123456789abcdef"


@contextmanager
def server(data, *flags):
    settings = {
        "DATA": data,
        "KIOSK_TOKENS": f"north:{KIOSK_TOKEN}",
        "PLANNER_TOKENS": f"pat:{PLANNER_TOKEN}",
    }
    command = [os.environ["PROGRAM"], "--listen", f"127.0.0.1:{PORT}", *flags]
    with subprocess.Popen(command, env=os.environ | settings, stdout=subprocess.PIPE) as process:
        try:
            assert process.stdout.readline().startswith(b"listening"), "the server didn't start"
            yield process
        finally:
            process.kill()


class Client:
    """A connection that has signed in. Any reply but OK fails the script."""

    def __init__(self, link, replies, greeting):
        self.link, self.replies = link, replies
        self.greeting_reply = self.send(greeting)

    def send(self, line):
        """Returns the words after the OK."""
        self.link.sendall(line.encode() + b"\n")
        reply = self.replies.readline().split()
        assert reply[:1] == ["OK"], (line[:80], reply)
        return reply[1:]

    def ask(self, line):
        """Returns the lines after the OK."""
        (size,) = self.send(line)
        return [self.replies.readline().removesuffix("\n") for _ in range(int(size))]


@contextmanager
def connect(greeting):
    with socket.create_connection(("127.0.0.1", PORT), 120) as link, link.makefile() as replies:
        yield Client(link, replies, greeting)


def ask(query):
    with connect(f"PLANNER {PLANNER_TOKEN}") as planner:
        return planner.ask(query)


def fields(line):
    return dict(word.split("=") for word in line.split() if "=" in word)


def stream(kiosks, times=("12:00",)):
    """Sends each kiosk's menu and orders, all at once. The kiosks take the times in turn."""

    def run(number):
        (menu, orders), at = kiosks[number], times[number % len(times)]
        with connect(f"KIOSK k{number} {KIOSK_TOKEN}") as kiosk:
            kiosk.send("MENU 1 " + " ".join(menu))
            for event, order in enumerate(orders, 2):
                assert kiosk.send(f"ORDER {event} {at} " + " ".join(order)) == [str(event), "saved"]

    began = time.monotonic()
    with ThreadPoolExecutor(len(kiosks)) as pool:
        list(pool.map(run, range(len(kiosks))))
    print(f"{sum(len(orders) for _, orders in kiosks)} orders in {time.monotonic() - began:.1f} s")
