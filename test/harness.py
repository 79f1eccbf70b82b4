"""What the scripts share. The test runner sets PROGRAM and PORT."""
import os
import socket
import subprocess
import time

PORT = int(os.environ["PORT"])
SLOTS, TOLERANCES, MEASUREMENTS, PARTS = 32, 16, 16, 5000


def start_server():
    command = [os.environ["PROGRAM"], "--listen", f"127.0.0.1:{PORT}", "--data", "data"]
    server = subprocess.Popen(command, stdout=subprocess.PIPE)
    assert server.stdout.readline().startswith(b"listening")
    return server


class Client:
    def __init__(self, address="127.0.0.1"):
        self.socket = socket.create_connection(("127.0.0.1", PORT), 120, (address, 0))
        self.replies = self.socket.makefile()

    def send(self, request):
        self.socket.sendall(f"{request}\n".encode())

    def receive(self):
        return self.replies.readline().rstrip("\n")

    def ask(self, request):
        self.send(request)
        return self.receive()

    def expect(self, request, expected="OK"):
        reply = self.ask(request)
        assert reply == expected, f"{request[:80]} gave {reply[:80]}"

    def listing(self, request):
        return [self.receive() for _ in range(int(self.ask(request).removeprefix("OK ")))]


def longest_name(prefix, number):
    return f"{prefix}{number}".ljust(40, "X")


def parse_set(reply):
    """Returns the draft's number, its serial numbers and its errors."""
    assert reply.startswith("SET "), reply
    head, errors = reply.split(" | ")
    _, number, *picks = head.split()
    serials = [pick.split("=")[1] for pick in picks]
    return number, serials, [int(error.split("=")[1]) for error in errors.split()]


def timed(title, action, *args):
    began = time.monotonic()
    result = action(*args)
    print(f"{title}: {time.monotonic() - began:.1f} s", flush=True)
    return result
