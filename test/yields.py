#!/usr/bin/env python3
"""Checks how many sets a plain LOT gets from large stocks, where the tolerances are tight."""
import random

from harness import Client, parse_set, running_server, timed


def add_drawn_parts(client, prefix, count, reach):
    x = 1
    for kind in [prefix + slot for slot in "uvwg"]:
        for n in range(1, count + 1):
            words = []
            for name in "tr":
                x = 75 * x % 65_537
                words.append(f"{name}={x % (2 * reach + 1) - reach}")

            client.expect(f"ADD {kind}{n} {kind} {' '.join(words)}")


def load_triplets(client, name, prefix, limit):
    client.expect("\n".join([
        f"DESIGN {name}",
        *(f"SLOT {slot} {prefix}{slot}" for slot in "uvwg"),
        f"TOLERANCE focus {-limit}..{limit} u.t=3 v.t=-4 w.t=2 g.t=5",
        f"TOLERANCE sph {-limit}..{limit} u.r=4 v.r=3 w.r=-5 g.r=1",
        f"TOLERANCE coma {-limit}..{limit} u.t=2 u.r=-3 v.t=1 w.r=2 w.t=3",
        "END",
    ]))


def expect_lot(client, design, count, least):
    verdict, *sets = client.listing(f"LOT {design} {count}")
    assert len(sets) >= least, f"LOT {design} {count} gave {verdict}, and not {least} sets"
    assert verdict.endswith(" FULL") == (len(sets) == count)


def check_known_stocks(client):
    add_drawn_parts(client, "a", 300, 20)
    client.expect("PART AG300", "OK AG300 ag t=0 r=19")
    load_triplets(client, "exact", "a", 0)
    load_triplets(client, "near", "a", 1)
    expect_lot(client, "exact", 140, 140)
    expect_lot(client, "exact", 150, 150)
    expect_lot(client, "exact", 300, 153)
    expect_lot(client, "near", 300, 270)  # One at a time gives 229.

    add_drawn_parts(client, "b", 500, 50)
    client.expect("PART BG500", "OK BG500 bg t=17 r=28")
    load_triplets(client, "wide", "b", 1)
    expect_lot(client, "wide", 350, 350)


def make_one_at_a_time(client, design):
    assert client.ask(f"SEARCH {design}").startswith("OK")
    count = 0
    while (reply := client.ask("NEXT")).startswith("SET "):
        count += 1
        client.expect(f"COMMIT {parse_set(reply)[0]} {design}-{count}")

    return count


def check_drawn_stock(client, rng, slot_count):
    """Exact tolerances on a few slots suit a search better than trading. Some kinds have a stray."""
    name = f"d{slot_count}"
    kinds = [f"{name}-{slot}" for slot in range(slot_count)]
    count, reach = rng.randint(300, 500), rng.randint(10, 25)
    for kind in kinds:
        for n in range(count):
            t = 99_999 if n == 0 and rng.randrange(4) == 0 else rng.randint(-reach, reach)
            client.expect(f"ADD {kind}-{n} {kind} t={t} r={rng.randint(-reach, reach)}")

    lines = [f"SLOT s{slot} {kind}" for slot, kind in enumerate(kinds)]
    for t, weighed in enumerate([3, 4, 4]):
        terms = [f"s{slot}.{m}={rng.choice([-1, 1]) * rng.randint(1, 5 - slot)}" for slot in range(weighed) for m in "tr"]
        lines.append(f"TOLERANCE t{t} 0..0 {' '.join(terms)}")

    client.expect("\n".join([f"DESIGN {name}", *lines, "END"]))
    verdict, *sets = client.listing(f"LOT {name} 500")
    singly = make_one_at_a_time(client, name)
    print(f"{slot_count} slots: {verdict}, and {singly} one at a time", flush=True)
    assert len(sets) >= singly


def main():
    with running_server():
        client, rng = Client(), random.Random(1)
        for slot_count in range(4, 9):
            timed("a drawn stock", check_drawn_stock, client, rng, slot_count)

        timed("the known stocks", check_known_stocks, client)


main()
