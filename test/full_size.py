#!/usr/bin/env python3
# Takes the built broker through the life of one full dig, in the steps at the end of this file.
# Each step works on what the earlier ones left.
import subprocess
from concurrent.futures import ThreadPoolExecutor
from pathlib import Path

from broker import COMMAND, DEPTH, LARGE_TREE, MAX_FINDS, PHYLA, SORTERS, SPECIES
from broker import Client, fresh_broker, listing_of, running_broker, timed, upload, write_files


# These aren't padded as broker.py's are, so the order of their bytes isn't that of their numbers.
def bare_label(number):
    return f"f{number}"


# The sorter who gives a find its first opinion.
def finder_of(number):
    return number % SORTERS


# That opinion. Each phylum gets only every fourth species, so some are never named.
def first_species(number):
    return f"p{number % PHYLA}_species{number % SPECIES}"


FINDS = range(MAX_FINDS)

# Every sorter comes to have an opinion of this find, and they agree only on its genus.
QUARRELED, GENUS = bare_label(0), f"p2_level{DEPTH - 2}"

# Zoe's only opinion is of the find whose label sorts last, so a check of the dig ends with it.
ZOES_FIND = max(map(bare_label, FINDS))

# These keep just their first opinion until labels are corrected. Rerouting is in the other two
# phyla, and the second looks go to the labels that sort first, which begin with f1.
UNTOUCHED = [number for number in range(20_000, 90_000) if number % PHYLA in (1, 2)]


# Has each find's finder send a line about it.
def upload_by_finders(numbers, line_for, **options):
    shares = [[] for _ in range(SORTERS)]
    for number in numbers:
        shares[finder_of(number)].append(line_for(number))
    upload(shares, **options)


def hear_whole_phylum(client, phylum):
    heard = set()
    while len(heard) < MAX_FINDS // PHYLA:
        event, _, find, group, count = client.read().split()
        heard.add(find)
        number = int(find[1:])
        assert number % PHYLA == phylum
        assert (event, group, int(count)) == ("ENTER", first_species(number), len(heard))


# Reads notices as far as the next reply, which it returns. Each has to be news, and counted right.
def read_notices(client, tray):
    while not (line := client.read()).startswith("OK"):
        event, _, find, _, count = line.split()
        assert event == ("LEAVE" if find in tray else "ENTER"), line
        tray ^= {find}
        assert int(count) == len(tray), line
    return line


# A specialist listens to each phylum meanwhile.
def fill():
    with ThreadPoolExecutor(PHYLA) as pool:
        listeners = []
        for phylum in range(PHYLA):
            client = Client("sue")
            assert client.ask(f"SUBSCRIBE p{phylum}_level0") == "OK 0"
            listeners.append(pool.submit(hear_whole_phylum, client, phylum))
        upload_by_finders(
            FINDS, lambda n: f"IDENTIFY {bare_label(n)} {first_species(n)}", revision=1
        )
        for listener in listeners:
            listener.result()


def list_phylum():
    client = Client("sue")
    client.send("SUBSCRIBE p1_level5")
    hear_whole_phylum(client, 1)
    assert client.read() == f"OK {MAX_FINDS // PHYLA}"


# A fifth of the finds in phyla 0 and 3 change places. That's done in five uploads, and another
# specialist joins in the middle of each.
def list_while_rerouting():
    def join_late():
        client, tray = Client("sue"), set()
        client.send("SUBSCRIBE p3_level0")
        assert read_notices(client, tray) == f"OK {len(tray)}"
        return client, tray

    moved = [n for n in FINDS if n % PHYLA in (0, 3) and n // SORTERS % 5 == 0]
    part, listings = len(moved) // 5, []
    with ThreadPoolExecutor(5) as pool:
        for first in range(0, len(moved), part):
            upload_by_finders(
                moved[first : first + part],
                lambda n: f"IDENTIFY {bare_label(n)} p{3 - n % PHYLA}_level0",
                revision=2,
                meanwhile=lambda: listings.append(pool.submit(join_late)),
            )

    expected = {bare_label(n) for n in set(FINDS[3::PHYLA]) ^ set(moved)}
    for listing in listings:
        client, tray = listing.result()
        client.send("PING")
        assert read_notices(client, tray) == "OK" and tray == expected


# Every sorter names a different species of one genus.
def quarrel():
    upload([[f"IDENTIFY {QUARRELED} p2_species{sorter}"] for sorter in range(SORTERS)])
    client = Client("sue")
    client.send(f"SHOW {QUARRELED}")
    assert [client.read() for _ in range(SORTERS + 1)][-1] == f"OK {GENUS}"


def refuse_a_new_name():
    members = Path("members.txt")
    members.write_text(members.read_text().replace("zoe 1", "Zoe 1"))
    ended = subprocess.run(COMMAND, capture_output=True, text=True, timeout=60)
    assert (ended.returncode, ended.stdout) == (2, ""), ended
    assert f"no zoe, who has an opinion of {ZOES_FIND}: put the name back" in ended.stderr, ended
    assert "secret-token" not in ended.stderr


# Lists every find, while another connection pings. Returns those that one sorter has seen.
def list_waiting():
    sue, other = Client("sue"), Client("sue")
    with ThreadPoolExecutor(1) as pool:
        listing = pool.submit(listing_of, sue, "WAITING")
        while not listing.done():
            assert other.ask_promptly("PING") == "OK"

    seen_once = sorted(set(map(bare_label, FINDS)) - {ZOES_FIND, QUARRELED})
    last_lines = [f"FIND {ZOES_FIND} - -", f"FIND {QUARRELED} {GENUS} -", f"OK {MAX_FINDS}"]
    assert listing.result() == [f"FIND {find} - -" for find in seen_once] + last_lines
    return seen_once


# Every sorter passes on five finds, all at once. Each find has then been seen by two, which puts it
# behind the rest.
def take_second_looks(seen_once):
    def look(sorter):
        client, given = Client(f"s{sorter}"), []
        for _ in range(5):
            find = client.ask_promptly("NEXT").removeprefix("OK ")
            assert client.ask(f"WITHDRAW {find}") == "OK 1"
            given.append(find)
        return given

    with ThreadPoolExecutor(SORTERS) as pool:
        given = [find for share in pool.map(look, range(SORTERS)) for find in share]
    assert len(set(given)) == len(given) and set(given) <= set(seen_once[: 2 * len(given)])

    # These have to look at every find. Nobody named the first, and only the quarrel the second.
    zoe = Client("zoe")
    assert zoe.ask_promptly("NEXT p1_species0") == "OK -"
    assert zoe.ask_promptly("NEXT p2_species1") == f"OK {QUARRELED}"


# There's no room for the right label, so the opinion has to stay under the wrong one.
def refuse_a_new_label():
    own, someone_elses = UNTOUCHED[:2]
    sorter, new_label = f"s{finder_of(own)}", "x" * 200
    client = Client(sorter)
    assert client.ask(f"RELABEL {bare_label(someone_elses)} {new_label}") == "ERR no_opinion"
    assert client.ask(f"RELABEL {bare_label(own)} {new_label}") == "ERR full"
    shown = [client.ask(f"SHOW {bare_label(own)}"), client.read()]
    assert shown == [f"OPINION {sorter} {first_species(own)} 1", "OK -"]
    assert client.ask(f"SHOW {new_label}") == "ERR no_such_find"


# Fifty sorters at once move opinions to finds that someone else took for the same species, which
# makes the quorum.
def correct_labels():
    mistyped = [n for n in UNTOUCHED if n % PHYLA == 1 and n // SPECIES % 2 == 0]
    right_label = {n: bare_label(n + SPECIES) for n in mistyped}

    sue, tray = Client("sue"), set()
    assert sue.ask("SUBSCRIBE p1_level0") == "OK 0"
    upload_by_finders(mistyped, lambda n: f"RELABEL {bare_label(n)} {right_label[n]}", revision=1)
    sue.send("PING")
    assert read_notices(sue, tray) == "OK" and tray == set(right_label.values())


# A sorter moves their opinion off the find that has the most, to a neighbor's find, and back.
def correct_a_crowded_find():
    number = UNTOUCHED[-1]
    client, elsewhere = Client(f"s{finder_of(number + 1)}"), bare_label(number)
    assert client.ask_promptly(f"RELABEL {QUARRELED} {elsewhere}") == "OK 1"
    assert client.ask_promptly(f"RELABEL {elsewhere} {QUARRELED}") == "OK 3"


# With a quorum of one, each find is placed by its first opinion. This broker ends by being killed.
with fresh_broker(LARGE_TREE, quorum=1):
    timed("identifying every find", fill)
    assert Client("s0").ask("IDENTIFY one_too_many p0_level0") == "ERR full"

with running_broker(quorum=1) as server:
    timed("listing a phylum", list_phylum)
    timed("listings while finds are rerouted", list_while_rerouting)
    timed("a quarrel among all the sorters", quarrel)
    assert Client("sue").ask("SHOW " + "x" * 1_020) == "BYE too_long"
    assert Client("zoe").ask(f"IDENTIFY {ZOES_FIND} p0_level0") == "OK 1"
    server.terminate()
    assert server.wait(20) == 0, "the broker didn't stop cleanly"

timed("refusing a renamed sorter", refuse_a_new_name)
write_files(LARGE_TREE)

# With a quorum of two, every find is waiting.
with running_broker(quorum=2):
    seen_once = timed("listing every find as waiting", list_waiting)
    timed("second looks by all the sorters", lambda: take_second_looks(seen_once))
    refuse_a_new_label()
    timed("correcting labels", correct_labels)
    correct_a_crowded_find()
