#!/usr/bin/env python3
# Times commands that concern only a few finds of a full dig, in the built broker.
import random
import time
from collections import defaultdict
from concurrent.futures import ThreadPoolExecutor

from broker import LARGE_TREE, PHYLA, SMALL_TREE, SPECIES
from broker import Client, fresh_broker, identify, label, timed

FINDS = 200_000


def within(seconds, what, work):
    began = time.monotonic()
    result = timed(what, work)
    assert time.monotonic() - began < seconds, f"{what} took over {seconds} s"
    return result


def listing_of(client, command):
    client.send(command)
    return client.read_listing()


def twenty_sorters():
    return [Client(f"s{sorter}") for sorter in range(100, 120)]


# Only the last thousand finds are waiting.
def take_late_second_looks():
    identify(range(FINDS), lambda number: ["mussel"] * (2 if number < FINDS - 1_000 else 1))
    sorters, sue, deadline = twenty_sorters(), Client("sue"), time.monotonic() + 10

    def work_through(client):
        given = []
        while (find := client.ask("NEXT").removeprefix("OK ")) != "-":
            assert client.ask(f"IDENTIFY {find} mussel") == "OK 1"
            assert time.monotonic() < deadline, "the second looks took over 10 s"
            given.append(find)
        return given

    with ThreadPoolExecutor(len(sorters)) as pool:
        shares = pool.map(work_through, sorters)
        waiting = within(3, "WAITING", lambda: listing_of(sue, "WAITING"))
        assert waiting[-1] == f"OK {len(waiting) - 1}"
        assert within(3, "SUBSCRIBE fish", lambda: sue.ask("SUBSCRIBE fish")) == "OK 0"
        given = [find for share in shares for find in share]
    assert sorted(given) == [label(number) for number in range(FINDS - 1_000, FINDS)]


# Every find is waiting, but none for the branch that's asked for.
def ask_all_at_once():
    identify(range(FINDS), lambda _: ["limpet"])
    sorters = twenty_sorters()

    def ask():
        for client in sorters:
            client.send("NEXT shellfish")
        return [client.read() for client in sorters]

    assert within(1, "twenty NEXT shellfish", ask) == ["OK -"] * len(sorters)


# Subscribes to each branch in turn, on one connection.
def follow(what, listings):
    sue, deadline = Client("sue"), time.monotonic() + 10

    def subscribe():
        for branch, listing in listings.items():
            assert listing_of(sue, f"SUBSCRIBE {branch}") == listing, branch
            assert time.monotonic() < deadline, f"{what} took over 10 s"

    timed(what, subscribe)


# Each species has twenty finds, which are spread through the dig.
def follow_many_species():
    def species_of(number):
        return f"p{number % PHYLA}_species{number // PHYLA % SPECIES}"

    identify(range(FINDS), lambda number: [species_of(number)] * 2)
    listings = {}
    for first in range(1_000):
        species, finds = species_of(first), range(first, FINDS, PHYLA * SPECIES)
        notices = [f"ENTER {species} {label(n)} {species} {i + 1}" for i, n in enumerate(finds)]
        listings[species] = [*notices, "OK 20"]
    follow("following 1,000 species", listings)


# Returns the lineage of each group, in the order of an outline.
def draw_tree(draw):
    lineages = [[]]
    for number in range(10_000):
        lineages.append([*draw.choice(lineages), f"g{number}"])
    return sorted(lineages[1:])


# README.md's rules, with a quorum of one.
def listing_for(branch, finds):
    def tally(group, opinions):
        support = sum(opinion[: len(group)] == group for opinion in opinions)
        against = sum(any(a != b for a, b in zip(opinion, group)) for opinion in opinions)
        return support, against

    def is_supported(group, opinions):
        support, against = tally(group, opinions)
        return support >= max(1, 2 * against)

    lines, count = [], 0
    for number, opinions in sorted(finds.items()):
        groups = [opinion[: depth + 1] for opinion in opinions for depth in range(len(opinion))]
        agreed = max((it for it in groups if is_supported(it, opinions)), key=len, default=["-"])
        if is_supported(branch, opinions):
            count += 1
            lines.append(f"ENTER {branch[-1]} {label(number)} {agreed[-1]} {count}")
        if all(tally(branch, opinions)):
            lines.append(f"DISPUTE {branch[-1]} {label(number)} {agreed[-1]} {count}")
    return [*lines, f"OK {count}"]


# The branches are of all shapes and sizes, and have finds that are agreed, disputed or both.
def follow_drawn_branches(draw, tree):
    opinions = [draw.choices(tree, k=draw.choice([1] * 8 + [2, 3])) for _ in range(FINDS)]
    for find in draw.sample(opinions, FINDS // 20):
        find.append(find[0][: draw.randint(1, len(find[0]))])
    identify(range(FINDS), lambda number: [opinion[-1] for opinion in opinions[number]])

    supported = defaultdict(dict)
    for number, find in enumerate(opinions):
        for opinion in find:
            for group in opinion:
                supported[group][number] = find
    branches = draw.sample(tree, 1_000)
    listings = {branch[-1]: listing_for(branch, supported[branch[-1]]) for branch in branches}
    follow("following 1,000 branches", listings)


with fresh_broker(SMALL_TREE):
    take_late_second_looks()
    ask_all_at_once()
with fresh_broker(LARGE_TREE):
    follow_many_species()

draw = random.Random(1)
tree = draw_tree(draw)
with fresh_broker("".join(f"{' ' * len(it)}{it[-1]}\n" for it in tree), quorum=1):
    follow_drawn_branches(draw, tree)
