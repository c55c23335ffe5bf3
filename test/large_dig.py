#!/usr/bin/env python3
# Times commands that concern only a few finds of a full dig, in the built broker.
import time
from concurrent.futures import ThreadPoolExecutor

from broker import SMALL_TREE, Client, fresh_broker, identify, label, timed

FINDS = 200_000


def within(seconds, what, work):
    began = time.monotonic()
    result = timed(what, work)
    assert time.monotonic() - began < seconds, f"{what} took over {seconds} s"
    return result


def listing_of(client, command):
    client.send(command)
    return client.read_listing()


def twenty_sorters():
    return [Client(f"s{sorter}") for sorter in range(100, 120)]


# Only the last thousand finds are waiting.
def take_late_second_looks():
    identify(range(FINDS), lambda number: ["mussel"] * (2 if number < FINDS - 1_000 else 1))
    sorters, sue, deadline = twenty_sorters(), Client("sue"), time.monotonic() + 10

    def work_through(client):
        given = []
        while (find := client.ask("NEXT").removeprefix("OK ")) != "-":
            assert client.ask(f"IDENTIFY {find} mussel") == "OK 1"
            assert time.monotonic() < deadline, "the second looks took over 10 s"
            given.append(find)
        return given

    with ThreadPoolExecutor(len(sorters)) as pool:
        shares = pool.map(work_through, sorters)
        waiting = within(3, "WAITING", lambda: listing_of(sue, "WAITING"))
        assert waiting[-1] == f"OK {len(waiting) - 1}"
        assert within(3, "SUBSCRIBE fish", lambda: sue.ask("SUBSCRIBE fish")) == "OK 0"
        given = [find for share in shares for find in share]
    assert sorted(given) == [label(number) for number in range(FINDS - 1_000, FINDS)]


# Every find is waiting, but none for the branch that's asked for.
def ask_all_at_once():
    identify(range(FINDS), lambda _: ["limpet"])
    sorters = twenty_sorters()

    def ask():
        for client in sorters:
            client.send("NEXT shellfish")
        return [client.read() for client in sorters]

    assert within(1, "twenty NEXT shellfish", ask) == ["OK -"] * len(sorters)


with fresh_broker(SMALL_TREE):
    take_late_second_looks()
    ask_all_at_once()
