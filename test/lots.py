#!/usr/bin/env python3
"""Asks the built server for lots that take long, or are of the largest size."""
import random
import select
import time

from harness import ALL_CELLS, MEASUREMENTS, PARTS, SLOTS, TOLERANCES
from harness import Client, add_parts, check_errors, deviation_words, draw_largest_deviations
from harness import draw_largest_weights, load_design, longest_name, parse_set, running_server, timed

SETS = 500


def check_most_pairs():
    """Each lens fits only its two neighbors, so all must be paired the same way. One fits none."""
    add_parts([(f"A{i}", "inner", [2 * i]) for i in range(SETS)])
    add_parts([(f"B{i}", "outer", [2 * i + 3]) for i in range(SETS)])
    load_design("chain", ["inner", "outer"], [{(0, 0): 1, (1, 0): -1}], 1)
    assert Client().listing(f"LOT chain {SETS}")[0] == f"LOT {SETS - 1} MOST"

    # Now 300 of one kind compete for 100 of the other, which counting the parts doesn't show.
    client = Client()
    for i in range(SETS):
        client.expect(f"REMEASURE A{i} {longest_name('m', 0)}={0 if i < 300 else 9}")
        client.expect(f"REMEASURE B{i} {longest_name('m', 0)}={0 if i < 100 else 9}")

    assert client.listing(f"LOT chain {SETS}")[0] == "LOT 300 MOST"


def check_largest_lot(rng):
    """Returns the serial numbers of each assembly that it has built."""
    kinds = [f"k{slot}" for slot in range(SLOTS)]
    parts = [
        (longest_name(f"K{slot}-", i), kind, draw_largest_deviations(rng))
        for slot, kind in enumerate(kinds) for i in range(SETS + 20)
    ]
    weights = draw_largest_weights(rng)
    limit, stock = 5 * 10**12, {serial: deviations for serial, _, deviations in parts}
    timed("loading", add_parts, parts)
    load_design("largest", kinds, weights, limit)

    client = Client()
    verdict, *lines = timed("the largest lot", client.listing, f"LOT largest {SETS}")
    assert verdict == f"LOT {SETS} FULL"
    sets = [parse_set(line) for line in lines]
    assert len({serial for _, serials, _ in sets for serial in serials}) == SETS * SLOTS
    for _, serials, errors in sets:
        check_errors(serials, errors, stock, weights, limit)

    name = "n" * 36
    timed("the largest build", client.expect, f"BUILD {name}")
    return {f"{name}-{n}": serials for n, (_, serials, _) in enumerate(sets, 1)}


def check_largest_replacement():
    """Every spare part breaks just the last tolerance, and then the last of them is put right."""
    kinds, last = [f"tray{slot}" for slot in range(SLOTS)], SLOTS - 1
    zeros = [0] * MEASUREMENTS
    spares = [longest_name("SPARE-", f"{i:04}") for i in range(PARTS - SETS)]
    add_parts([(longest_name(f"{kind}-", i), kind, zeros) for kind in kinds for i in range(SETS)])
    add_parts([(serial, kinds[last], [1] * MEASUREMENTS) for serial in spares])
    weights = [{cell: int(t == TOLERANCES - 1) for cell in ALL_CELLS} for t in range(TOLERANCES)]
    load_design("trays", kinds, weights, 1)

    client = Client()
    verdict, *lines = client.listing(f"LOT trays {SETS}")
    assert verdict == f"LOT {SETS} FULL"
    *others, chipped = parse_set(lines[-1])[1]

    def replace():
        began = time.monotonic()
        reply = client.ask(f"REPLACE {chipped}")
        seconds = time.monotonic() - began
        print(f"the largest replacement: {seconds:.3f} s", flush=True)
        assert seconds < 1
        return reply

    assert replace() == f"ERR no_match {chipped}"
    client.expect(f"REMEASURE {spares[-1]} {deviation_words([1, *zeros[1:]])}")
    assert parse_set(replace()) == (f"{SETS + 1}", [*others, spares[-1]], [0] * (TOLERANCES - 1) + [1])


def check_nothing_left_over(rng):
    """This is the largest size at which a plain lot has to leave no set that NEXT would find."""
    kinds = [f"short{slot}" for slot in range(16)]
    add_parts([
        (f"{kind}-{i}", kind, [rng.randint(-100, 100) for _ in range(8)])
        for kind in kinds for i in range(100)
    ])
    cells = [(slot, m) for slot in range(16) for m in range(8)]
    load_design("tight", kinds, [{cell: rng.randint(-5, 5) for cell in cells} for _ in range(8)], 300)

    client = Client()
    assert client.listing("LOT tight 100")[0].endswith(" LIMIT")
    client.expect("BUILD tight")
    assert client.ask("SEARCH tight").startswith("OK")
    assert client.ask("NEXT") in ["NONE", "LIMIT"]


def check_assemblies(made):
    client = Client()
    for name, serials in made.items():
        assert [line.split()[2] for line in client.listing(f"ASSEMBLY {name}")[1:]] == serials

    assert len(client.listing("STOCK k0")) == 20


def load_odd_design(client):
    """No set meets it, since every error is even, but no search can be sure of that."""
    for i in range(200):
        client.expect(f"ADD E{i} even t={i - 100}")

    slots = [f"SLOT s{slot} even" for slot in range(6)]
    terms = [f"s{slot}.t=2" for slot in range(6)]
    client.expect("\n".join(["DESIGN odd", *slots, f"TOLERANCE t 1..1 {' '.join(terms)}", "END"]))


def check_nobody_waits():
    """That includes a client that connects just as the lot begins."""
    client, other = Client(), Client()
    for each in [client, other]:
        each.expect("PART NOTHING", "ERR no_part NOTHING")

    client.send("LOT odd 5 100000000")
    for i in range(10):
        other.expect(f"ADD X{i} other")
        assert Client().ask("SEARCH odd").startswith("OK")

    assert not select.select([client.socket], [], [], 0)[0], "the other clients had to wait"
    assert [client.receive(), client.receive()] == ["OK 1", "LOT 0 LIMIT"]


def check_changing_stock():
    """The only set comes while the lot runs, and its one odd part is then measured again."""
    client, other = Client(), Client()
    client.expect("DESIGN half\nSLOT h half\n" + "".join(f"SLOT s{s} even\n" for s in range(6))
                  + f"TOLERANCE t 1..1 h.t=1 {' '.join(f's{s}.t=2' for s in range(6))}\nEND")
    other.expect("ADD H1 half t=0")
    client.send("LOT half 1 100000000")
    other.expect("ADD H2 half t=2")
    other.expect("REMEASURE H2 t=3")
    assert [client.receive(), client.receive()] == ["OK 2", "LOT 1 FULL"]
    assert client.receive().startswith("SET 1 h=H2 ")
    client.expect("CHECK 1")


def check_shutdown(server):
    """Lots that a shutdown cuts short say LIMIT, with the sets that they have."""
    clients = [Client() for _ in range(8)]
    clients[0].expect("ADD H3 half t=0")
    for client in clients:
        client.expect("PART NOTHING", "ERR no_part NOTHING")

    for client in clients:
        client.send("LOT half 2 100000000")

    Client().expect("PART NOTHING", "ERR no_part NOTHING")  # By now the lots have been read.
    server.terminate()
    for client in clients:
        assert [client.receive(), client.receive()] == ["OK 2", "LOT 1 LIMIT"]
        assert client.receive().startswith("SET 1 h=H2 ")

    assert server.wait(timeout=20) == 0


def main():
    with running_server():
        timed("the most pairs", check_most_pairs)
        timed("a lot that falls short", check_nothing_left_over, random.Random(1))
        timed("mending the largest lot", check_largest_replacement)
        made = check_largest_lot(random.Random(1))

    with running_server() as server:
        check_assemblies(made)
        load_odd_design(Client())
        timed("a long lot", check_nobody_waits)
        timed("a changing stock", check_changing_stock)
        timed("a shutdown", check_shutdown, server)


main()
