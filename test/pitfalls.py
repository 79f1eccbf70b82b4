#!/usr/bin/env python3
"""Checks what README.md warns of: a missing data folder, and a last line with no line ending."""
import socket

from harness import Client, running_server, server_process


def check_missing_folder():
    with server_process(DATA_THERE="1") as server:
        assert server.wait(timeout=60) != 0
        assert b"listening" not in server.stdout.read()


def check_unended_line():
    client, piped = Client(), Client()
    piped.socket.sendall(b"ADD T3 kt t=0\nADD T4 kt t=0")
    piped.socket.shutdown(socket.SHUT_WR)
    assert piped.replies.read() == "OK\n"
    client.expect("PART T3", "OK T3 kt t=0")
    client.expect("PART T4", "ERR no_part T4")


def assemble(serial):
    client = Client()
    client.expect(f"ADD {serial} kx t=0")
    client.expect("DESIGN one\nSLOT a kx\nTOLERANCE focus 0..0 a.t=1\nEND")
    client.expect("SEARCH one", "OK a=1")
    client.expect("NEXT", f"SET 1 a={serial} | focus=0")
    client.expect("COMMIT 1 solo")


def main():
    check_missing_folder()
    with running_server():
        check_unended_line()
        assemble("X1")

    with running_server(DATA_THERE="1"):
        Client().expect("PART X1", "ERR assembled X1")


main()
