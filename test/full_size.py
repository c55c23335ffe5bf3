#!/usr/bin/env python3
# Fills the built broker with as many finds as it holds while specialists listen, kills it, and
# checks that it comes back with the same counts, and keeps them right for specialists who join while
# finds are moving. Then it renames a sorter, which has to stop the broker from starting. Last, it
# raises the quorum so that every find is waiting, hands out second looks and corrects labels.
import subprocess
import time
from concurrent.futures import ThreadPoolExecutor
from pathlib import Path

from broker import COMMAND, DEPTH, LARGE_TREE, MAX_FINDS, PHYLA, SORTERS, SPECIES
from broker import Client, fresh_broker, running_broker, timed, write_files


def sort_share(sorter):
    client = Client(f"s{sorter}")
    finds = range(sorter, MAX_FINDS, SORTERS)
    client.send("\n".join(f"IDENTIFY f{n} p{n % PHYLA}_species{n % SPECIES}" for n in finds))
    for _ in finds:
        assert client.read() == "OK 1"


def hear_whole_phylum(client, phylum):
    heard = set()
    while len(heard) < MAX_FINDS // PHYLA:
        event, _, find, group, count = client.read().split()
        heard.add(find)
        n = int(find[1:])
        assert (event, group, int(count)) == ("ENTER", f"p{phylum}_species{n % SPECIES}", len(heard))


def fill():
    with ThreadPoolExecutor(PHYLA + SORTERS) as pool:
        jobs = []
        for phylum in range(PHYLA):
            client = Client("sue")
            assert client.ask(f"SUBSCRIBE p{phylum}_level0") == "OK 0"
            jobs.append(pool.submit(hear_whole_phylum, client, phylum))
        jobs += [pool.submit(sort_share, sorter) for sorter in range(SORTERS)]
        for job in jobs:
            job.result()


def list_phylum():
    client = Client("sue")
    client.send("SUBSCRIBE p1_level5")
    hear_whole_phylum(client, 1)
    assert client.read() == f"OK {MAX_FINDS // PHYLA}"


# Moves a fifth of a sorter's finds from phylum 3 to phylum 0, or from 0 to 3, and returns them.
def reroute_share(sorter):
    client = Client(f"s{sorter}")
    finds = range(sorter, MAX_FINDS, SORTERS * 5)
    client.send("\n".join(f"IDENTIFY f{n} p{3 - n % PHYLA}_level0" for n in finds))
    for _ in finds:
        assert client.read() == "OK 2"
    return {f"f{n}" for n in finds}


# Reads notices as far as the next reply, which it returns. Each has to be news, and counted right.
def follow(client, tray):
    while not (line := client.read()).startswith("OK"):
        event, _, find, _, count = line.split()
        assert event == ("LEAVE" if find in tray else "ENTER"), line
        tray ^= {find}
        assert int(count) == len(tray), line
    return line


def list_while_rerouting():
    def join_late():
        client, tray = Client("sue"), set()
        client.send("SUBSCRIBE p3_level0")
        assert follow(client, tray) == f"OK {len(tray)}"
        return client, tray

    with ThreadPoolExecutor(SORTERS) as pool:
        listings, left, entered = [], [], []
        for first in range(0, SORTERS, PHYLA):
            if first % 40 == 0:
                listings.append(pool.submit(join_late))
            entered.append(pool.submit(reroute_share, first))
            left.append(pool.submit(reroute_share, first + 3))

    expected = {f"f{n}" for n in range(3, MAX_FINDS, PHYLA)}
    expected = expected.difference(*(job.result() for job in left))
    expected = expected.union(*(job.result() for job in entered))
    for job in listings:
        client, tray = job.result()
        client.send("PING")
        assert follow(client, tray) == "OK" and tray == expected


# Every sorter names a different species of one genus.
def quarrel():
    for sorter in range(SORTERS):
        assert Client(f"s{sorter}").ask(f"IDENTIFY f0 p2_species{sorter}").startswith("OK ")
    client = Client("sue")
    client.send("SHOW f0")
    assert [client.read() for _ in range(SORTERS + 1)][-1] == f"OK p2_level{DEPTH - 2}"


def refuse_a_new_name():
    members = Path("members.txt")
    members.write_text(members.read_text().replace("zoe 1", "Zoe 1"))
    ended = subprocess.run(COMMAND, capture_output=True, text=True, timeout=60)
    assert (ended.returncode, ended.stdout) == (2, ""), ended
    assert "no zoe, who has an opinion of f99999: put the name back" in ended.stderr, ended
    assert "secret-token" not in ended.stderr


# Lists every find, while another connection pings.
def list_waiting():
    def read_listing():
        client = Client("sue")
        client.send("WAITING")
        return [client.read() for _ in range(MAX_FINDS + 1)]

    other = Client("sue")
    with ThreadPoolExecutor(1) as pool:
        listing = pool.submit(read_listing)
        while not listing.done():
            assert ask_promptly(other, "PING") == "OK"

    # Two sorters have seen f99999, and all of them have seen f0.
    seen_once = sorted(f"f{n}" for n in range(1, MAX_FINDS) if n != 99_999)
    last_lines = ["FIND f99999 - -", f"FIND f0 p2_level{DEPTH - 2} -", f"OK {MAX_FINDS}"]
    assert listing.result() == [f"FIND {find} - -" for find in seen_once] + last_lines
    return seen_once


def ask_promptly(client, line):
    began = time.monotonic()
    reply = client.ask(line)
    assert time.monotonic() - began < 1, f"{line} took over a second"
    return reply


# Every sorter passes on five finds, all at once. Each find has then been seen by two, which puts it
# behind the rest.
def take_second_looks(seen_once):
    def look(sorter):
        client, given = Client(f"s{sorter}"), []
        for _ in range(5):
            find = ask_promptly(client, "NEXT").removeprefix("OK ")
            assert client.ask(f"WITHDRAW {find}") == "OK 1"
            given.append(find)
        return given

    with ThreadPoolExecutor(SORTERS) as pool:
        given = [find for share in pool.map(look, range(SORTERS)) for find in share]
    assert len(set(given)) == len(given) and set(given) <= set(seen_once[: 2 * len(given)])

    # These have to look at every find.
    zoe = Client("zoe")
    assert ask_promptly(zoe, "NEXT p1_species0") == "OK -"
    assert ask_promptly(zoe, "NEXT p2_species1") == "OK f0"


# There's no room for the right label, so the opinion has to stay under the wrong one.
def refuse_a_new_label():
    client, new_label = Client("s1"), "x" * 200
    assert client.ask(f"RELABEL f20002 {new_label}") == "ERR no_opinion"
    assert client.ask(f"RELABEL f20001 {new_label}") == "ERR full"
    assert [client.ask("SHOW f20001"), client.read()] == ["OPINION s1 p1_species1 1", "OK -"]
    assert client.ask(f"SHOW {new_label}") == "ERR no_such_find"


# Fifty sorters at once move opinions to finds that someone else took for the same species, which
# makes the quorum.
def correct_labels():
    mistyped = [n for n in range(20_001, 80_000, PHYLA) if n // SPECIES % 2 == 0]

    def correct_share(sorter):
        client, finds = Client(f"s{sorter}"), [n for n in mistyped if n % SORTERS == sorter]
        client.send("\n".join(f"RELABEL f{n} f{n + SPECIES}" for n in finds))
        for _ in finds:
            assert client.read() == "OK 1"

    sue, tray = Client("sue"), set()
    assert sue.ask("SUBSCRIBE p1_level0") == "OK 0"
    with ThreadPoolExecutor(SORTERS) as pool:
        list(pool.map(correct_share, range(1, SORTERS, PHYLA)))
    sue.send("PING")
    assert follow(sue, tray) == "OK" and tray == {f"f{n + SPECIES}" for n in mistyped}

    # Every sorter has an opinion of f0.
    client = Client("s7")
    assert ask_promptly(client, "RELABEL f0 f90002") == "OK 1"
    assert ask_promptly(client, "RELABEL f90002 f0") == "OK 3"


with fresh_broker(LARGE_TREE, quorum=1):
    timed("identifying every find", fill)
    assert Client("s0").ask("IDENTIFY one_too_many p0_level0") == "ERR full"

with running_broker(quorum=1) as server:
    timed("listing a phylum", list_phylum)
    timed("listings while finds are rerouted", list_while_rerouting)
    timed("a quarrel among all the sorters", quarrel)
    assert Client("sue").ask("SHOW " + "x" * 1_020) == "BYE too_long"

    # Zoe's only opinion is of the find whose name sorts last.
    assert Client("zoe").ask("IDENTIFY f99999 p0_level0") == "OK 1"
    server.terminate()
    assert server.wait(20) == 0, "the broker didn't stop cleanly"

timed("refusing a renamed sorter", refuse_a_new_name)
write_files(LARGE_TREE)

with running_broker(quorum=2):
    seen_once = timed("listing every find as waiting", list_waiting)
    timed("second looks by all the sorters", lambda: take_second_looks(seen_once))
    refuse_a_new_label()
    timed("correcting labels", correct_labels)
