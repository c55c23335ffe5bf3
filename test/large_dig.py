#!/usr/bin/env python3
# Times commands that concern only a few finds of a full dig, in the built broker.
import time
from concurrent.futures import ThreadPoolExecutor

from broker import LARGE_TREE, MAX_FINDS, PHYLA, SMALL_TREE, SPECIES, Client
from broker import fresh_broker, identify, label, listing_of, species_of, subscribe_to_each, within


def twenty_sorters():
    return [Client(f"s{sorter}") for sorter in range(100, 120)]


# Only the last thousand finds are waiting.
def take_late_second_looks():
    identify(range(MAX_FINDS), lambda number: ["mussel"] * (2 if number < MAX_FINDS - 1_000 else 1))
    sorters, sue, deadline = twenty_sorters(), Client("sue"), time.monotonic() + 10

    def work_through(client):
        given = []
        while (find := client.ask("NEXT").removeprefix("OK ")) != "-":
            assert client.ask(f"IDENTIFY {find} mussel") == "OK 1"
            assert time.monotonic() < deadline, "the second looks took over 10 s"
            given.append(find)
        return given

    with ThreadPoolExecutor(len(sorters)) as pool:
        shares = pool.map(work_through, sorters)
        waiting = within(3, "WAITING", lambda: listing_of(sue, "WAITING"))
        assert waiting[-1] == f"OK {len(waiting) - 1}"
        assert within(3, "SUBSCRIBE fish", lambda: sue.ask("SUBSCRIBE fish")) == "OK 0"
        given = [find for share in shares for find in share]
    assert sorted(given) == [label(number) for number in range(MAX_FINDS - 1_000, MAX_FINDS)]


# Every find is waiting, but none for the branch that's asked for.
def ask_all_at_once():
    identify(range(MAX_FINDS), lambda _: ["limpet"])
    sorters = twenty_sorters()

    def ask():
        for client in sorters:
            client.send("NEXT shellfish")
        return [client.read() for client in sorters]

    assert within(1, "twenty NEXT shellfish", ask) == ["OK -"] * len(sorters)


# Each species has twenty finds, which are spread through the dig.
def follow_many_species():
    identify(range(MAX_FINDS), lambda number: [species_of(number)] * 2)
    listings = {}
    for first in range(1_000):
        species, finds = species_of(first), range(first, MAX_FINDS, PHYLA * SPECIES)
        notices = [f"ENTER {species} {label(n)} {species} {i + 1}" for i, n in enumerate(finds)]
        listings[species] = [*notices, "OK 20"]
    subscribe_to_each("following 1,000 species", listings)


with fresh_broker(SMALL_TREE):
    take_late_second_looks()
    ask_all_at_once()
with fresh_broker(LARGE_TREE):
    follow_many_species()
