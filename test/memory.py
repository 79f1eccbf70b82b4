#!/usr/bin/env python3
"""Every connection that the server takes has room for the largest search, on limited memory."""
from harness import PARTS, SLOTS, TOLERANCES
from harness import Client, longest_name, on_each, running_server, timed

MOST_OFFERS = 100_000


def connect_until_full():
    """Each has its own address, since the plans for one address are made one at a time."""
    clients = []
    while True:
        client = Client(f"127.0.0.{len(clients) + 1}")
        reply = client.ask("PART NOTHING")
        if reply == "ERR too_many connections":
            return clients

        assert reply == "ERR no_part NOTHING", reply
        clients.append(client)


def ask_many(client, requests, reply_start):
    for at in range(0, len(requests), 100):
        batch = requests[at:at + 100]
        client.send("\n".join(batch))
        assert all(client.receive().startswith(reply_start) for _ in batch), f"no {reply_start}"


def load_kind(kind):
    serials = [longest_name(f"L{kind}-", i) for i in range(PARTS)]
    ask_many(Client(), [f"ADD {serial} k{kind} m=0 e={i % 2}" for i, serial in enumerate(serials)], "OK")


def load():
    """A plan is largest if each slot has a kind of its own. How much is measured doesn't matter."""
    on_each(range(SLOTS), load_kind)

    # A stray part gives each plan a scout, which makes it larger.
    Client().expect(f"REMEASURE {longest_name('L0-', PARTS - 1)} m=1000 e=0")
    slots = [f"SLOT s{slot} k{slot}" for slot in range(SLOTS)]
    tolerances = [f"TOLERANCE t{t} 0..0 s0.m=1" for t in range(TOLERANCES)]
    Client().expect("\n".join(["DESIGN largest", *slots, *tolerances, "END"]))

    # A lot for this one trades in vain, since every error is even, and then plans another search.
    odd = f"TOLERANCE odd 33..33 {' '.join(f's{slot}.e=2' for slot in range(SLOTS))}"
    Client().expect("\n".join(["DESIGN odd", *slots, *tolerances[1:], odd, "END"]))


def take_most_offers(client):
    """It leaves one for later."""
    assert client.ask("SEARCH largest").count(f"={PARTS}") == SLOTS
    ask_many(client, ["NEXT"] * (MOST_OFFERS - 1), "SET ")


def make_large_requests(client):
    """Makes each request that needs much memory, while the session holds all that it can."""
    assert len(client.listing("STOCK k0")) == PARTS
    client.expect("\n".join(["DESIGN long", *["SLOT " + "a " * 32_000] * 100, "END"]), "ERR usage SLOT")

    assert client.listing("LOT odd 500 10000000") == ["LOT 0 LIMIT"]
    assert client.listing("LOT largest 500")[0] == "LOT 500 FULL"

    # The search starts over, and then a new one is planned while the old one is still held.
    assert client.ask("NEXT").startswith(f"SET {MOST_OFFERS + 500} ")
    assert client.ask("SEARCH largest").startswith("OK")
    client.expect(f"CHECK {MOST_OFFERS + 500}")


def main():
    # This much memory lets in a connection for each kind, which loads faster.
    with running_server(STET_MEMORY="16G"):
        timed("loading", load)

    with running_server(STET_MEMORY="1G"):
        clients = connect_until_full()
        assert len(clients) >= 4
        timed("the most offers", on_each, clients, take_most_offers)
        on_each(clients, lambda client: client.expect(f"CHECK {MOST_OFFERS - 1}"))

        # Every search has chosen this part.
        clients[0].expect(f"REMEASURE {longest_name('L0-', 0)} m=0 e=0")
        clients[0].expect(f"CHECK {MOST_OFFERS - 1}", f"ERR stale {longest_name('L0-', 0)}")
        timed("large requests", on_each, clients, make_large_requests)


main()
