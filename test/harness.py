"""What the scripts share. The test runner sets PROGRAM and PORT."""
import os
import socket
import subprocess
import time
from concurrent.futures import ThreadPoolExecutor
from contextlib import contextmanager

PORT = int(os.environ["PORT"])
SLOTS, TOLERANCES, MEASUREMENTS, PARTS = 32, 16, 16, 5000
ALL_CELLS = [(slot, m) for slot in range(SLOTS) for m in range(MEASUREMENTS)]


@contextmanager
def server_process(**settings):
    """Gives the server's process at once, and kills it afterwards. Its data is kept."""
    command = [os.environ["PROGRAM"], "--listen", f"127.0.0.1:{PORT}", "--data", "data"]
    server = subprocess.Popen(command, stdout=subprocess.PIPE, env=os.environ | settings)
    try:
        yield server
    finally:
        server.kill()
        server.wait()


@contextmanager
def running_server(**settings):
    """Gives the server's process once it's listening."""
    with server_process(**settings) as server:
        assert server.stdout.readline().startswith(b"listening")
        yield server


class Client:
    def __init__(self, address="127.0.0.1"):
        self.socket = socket.create_connection(("127.0.0.1", PORT), 120, (address, 0))
        self.replies = self.socket.makefile()

    def send(self, request):
        self.socket.sendall(f"{request}\n".encode())

    def receive(self):
        return self.replies.readline().rstrip("\n")

    def ask(self, request):
        self.send(request)
        return self.receive()

    def expect(self, request, expected="OK"):
        reply = self.ask(request)
        assert reply == expected, f"{request[:80]} gave {reply[:80]}"

    def listing(self, request):
        return [self.receive() for _ in range(int(self.ask(request).removeprefix("OK ")))]


def longest_name(prefix, number):
    return f"{prefix}{number}".ljust(40, "X")


def on_each(items, action):
    """Does them all at the same time."""
    with ThreadPoolExecutor(len(items)) as pool:
        return list(pool.map(action, items))


def deviation_words(deviations):
    return " ".join(f"{longest_name('m', m)}={value}" for m, value in enumerate(deviations))


def add_parts(parts):
    """Each part is a serial number, a kind and its deviations. Several clients save them sooner."""
    def add(share):
        client = Client()
        for serial, kind, deviations in share:
            client.expect(f"ADD {serial} {kind} {deviation_words(deviations)}")

    on_each([parts[i::4] for i in range(4)], add)


def load_design(name, kinds, weights, limit):
    """Each tolerance's weights are by slot and measurement. Returns the design's lines."""
    lines = [f"SLOT {longest_name('s', slot)} {kind}" for slot, kind in enumerate(kinds)]
    for t, row in enumerate(weights):
        terms = [f"{longest_name('s', s)}.{longest_name('m', m)}={w}" for (s, m), w in row.items()]
        lines.append(f"TOLERANCE t{t} {-limit}..{limit} {' '.join(terms)}")

    Client().expect("\n".join([f"DESIGN {name}", *lines, "END"]))
    return lines


def draw_largest_deviations(rng):
    return [rng.randint(-10**6, 10**6) for _ in range(MEASUREMENTS)]


def draw_largest_weights(rng):
    return [{cell: rng.randint(-10**6, 10**6) for cell in ALL_CELLS} for _ in range(TOLERANCES)]


def check_errors(serials, errors, stock, weights, limit):
    """A set's errors are the exact sums, and are within the limit."""
    assert errors == [sum(w * stock[serials[s]][m] for (s, m), w in row.items()) for row in weights]
    assert all(abs(error) <= limit for error in errors)


def parse_set(reply):
    """Returns the draft's number, its serial numbers and its errors."""
    assert reply.startswith("SET "), reply
    head, errors = reply.split(" | ")
    _, number, *picks = head.split()
    serials = [pick.split("=")[1] for pick in picks]
    return number, serials, [int(error.split("=")[1]) for error in errors.split()]


def timed(title, action, *args):
    began = time.monotonic()
    result = action(*args)
    print(f"{title}: {time.monotonic() - began:.1f} s", flush=True)
    return result
