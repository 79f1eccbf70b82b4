#!/usr/bin/env python3
"""Asks the built server for lots that take long, or are of the largest size."""
import select

from harness import Client, start_server, timed


def load_odd_design(client):
    """No set meets it, since every error is even, but no search can be sure of that."""
    for i in range(200):
        client.expect(f"ADD E{i} even t={i - 100}")

    slots = [f"SLOT s{slot} even" for slot in range(6)]
    terms = [f"s{slot}.t=2" for slot in range(6)]
    client.expect("\n".join(["DESIGN odd", *slots, f"TOLERANCE t 1..1 {' '.join(terms)}", "END"]))


def check_nobody_waits():
    """That includes a client that connects just as the lot begins."""
    client, other = Client(), Client()
    for each in [client, other]:
        each.expect("PART NOTHING", "ERR no_part NOTHING")

    client.send("LOT odd 5")
    for i in range(10):
        other.expect(f"ADD X{i} other")
        assert Client().ask("SEARCH odd").startswith("OK")

    assert not select.select([client.socket], [], [], 0)[0], "the other clients had to wait"
    assert [client.receive(), client.receive()] == ["OK 1", "LOT 0 LIMIT"]


def main():
    server = start_server()
    try:
        load_odd_design(Client())
        timed("a long lot", check_nobody_waits)
    finally:
        server.kill()


main()
