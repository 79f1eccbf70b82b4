#!/usr/bin/env python3
"""Runs the built server at its largest sizes, on real sockets."""
import random
import select

from harness import PARTS, SLOTS
from harness import Client, add_parts, check_errors, draw_largest_deviations, draw_largest_weights
from harness import load_design, longest_name, on_each, parse_set, running_server, timed


def load_largest_stock(client, rng):
    stock = {longest_name("L", i): draw_largest_deviations(rng) for i in range(PARTS)}
    add_parts([(serial, "lens", deviations) for serial, deviations in stock.items()])
    client.expect("ADD ONE-MORE lens", "ERR too_many lens")
    assert len(client.listing("STOCK lens")) == PARTS
    return stock


def check_offers(client, stock, weights, limit):
    """Every offer is right, and a session keeps its latest 1,000 drafts."""
    assert client.ask("SEARCH loose").count(f"={PARTS}") == SLOTS
    offers = [parse_set(client.ask("NEXT")) for _ in range(1001)]
    assert len({tuple(serials) for _, serials, _ in offers}) == len(offers)
    for _, serials, errors in offers[::20]:
        assert len(set(serials)) == SLOTS
        check_errors(serials, errors, stock, weights, limit)

    client.expect("CHECK 1", "ERR no_draft 1")
    client.expect("CHECK 2")


def check_most_offers():
    client = Client()
    client.expect(f"DESIGN pair\nSLOT a lens\nSLOT b lens\nTOLERANCE t 0..0 a.{longest_name('m', 0)}=0\nEND")
    client.expect("SEARCH pair", f"OK a={PARTS} b={PARTS}")
    for _ in range(1000):
        client.send("\n".join(["NEXT"] * 100))
        assert all(client.receive().startswith("SET ") for _ in range(100))

    client.expect("NEXT", "ERR too_many sets")


def check_longest_search(client):
    """A search with the highest work limit says that it was stopped, and holds nobody up."""
    assert client.ask("SEARCH exact").startswith("OK")
    client.send("NEXT 100000000")
    other = Client()
    for _ in range(10):
        other.expect("PART NOTHING", "ERR no_part NOTHING")

    assert not select.select([client.socket], [], [], 0)[0], "the other client had to wait"
    assert client.receive() == "LIMIT"


def check_most_rings(client):
    """Of 25 million pairs of rings, none fits, and then just one does."""
    for i in range(PARTS):
        client.expect(f"ADD A{i} inner d={4 * i}")
        client.expect(f"ADD B{i} outer d={4 * i + 2}")

    slots = [*(f"SLOT s{slot} lens" for slot in range(SLOTS - 2)), "SLOT a inner", "SLOT b outer"]
    client.expect("\n".join(["DESIGN rings", *slots, "TOLERANCE fit -1..1 a.d=1 b.d=-1", "END"]))
    assert client.ask("SEARCH rings").count(f"={PARTS}") == SLOTS
    client.expect("NEXT", "NONE")

    client.expect("REMEASURE B7 d=13")
    _, serials, errors = parse_set(client.ask("NEXT"))
    assert serials[-2:] == ["A3", "B7"] and errors == [-1]

    client.expect("REMOVE B7")
    client.expect("NEXT", "DONE")


def assemble(bench):
    """Commits three sets, while other benches try for the same parts."""
    client, made, stops = Client(), {}, 0
    assert client.ask("SEARCH loose").startswith("OK")
    while len(made) < 3:
        offer = client.ask("NEXT")
        if offer == "LIMIT":
            # A request stops once three commits have each made it start over, and there are 12 in all.
            stops += 1
            assert stops <= 3
            continue

        number, serials, _ = parse_set(offer)
        name = f"job-{bench}-{len(made)}"
        reply = client.ask(f"COMMIT {number} {name}")
        if reply == "OK":
            made[name] = serials
        else:
            assert reply.startswith("ERR assembled"), reply

    return made


def check_assemblies(made):
    client = Client()
    used = [serial for serials in made.values() for serial in serials]
    left = [line.split()[0] for line in client.listing("STOCK lens")]
    assert len(used + left) == len(set(used + left)) == PARTS
    for name, serials in made.items():
        assert [line.split()[2] for line in client.listing(f"ASSEMBLY {name}")[1:]] == serials


def check_shutdown(server):
    """Searches that a shutdown cuts short say LIMIT. Together they'd need longer than it allows."""
    slots = [f"SLOT s{slot} lens" for slot in range(4)]
    even_terms = [f"s{slot}.{longest_name('m', 0)}=2" for slot in range(4)]
    Client().expect("\n".join(["DESIGN odd", *slots, f"TOLERANCE t 1..1 {' '.join(even_terms)}", "END"]))
    clients = [Client() for _ in range(12)]
    for client in clients:
        assert client.ask("SEARCH odd").startswith("OK")

    for client in clients:
        client.send("NEXT 100000000")

    Client().expect("PART NOTHING", "ERR no_part NOTHING")  # By now the searches have been read.
    server.terminate()
    assert [client.receive() for client in clients] == ["LIMIT"] * len(clients)
    assert server.wait(timeout=20) == 0


def main():
    rng, limit = random.Random(1), 4 * 10**12
    weights = draw_largest_weights(rng)
    with running_server():
        client = Client()
        stock = timed("loading", load_largest_stock, client, rng)
        for name, reach in [("loose", limit), ("exact", 0)]:
            lines = load_design(name, ["lens"] * SLOTS, weights, reach)
            assert client.listing(f"SHOW {name}") == lines

        timed("1,001 offers", check_offers, client, stock, weights, limit)
        timed("100,000 offers", check_most_offers)
        timed("the longest search", check_longest_search, client)
        timed("the most rings", check_most_rings, client)
        benches = timed("four benches", on_each, range(4), assemble)

    with running_server() as server:
        check_assemblies({name: serials for made in benches for name, serials in made.items()})
        timed("a shutdown", check_shutdown, server)


main()
