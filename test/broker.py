# What the scripts share. The test runner sets PROGRAM and PORT.
import math
import os
import socket
import subprocess
import time
from contextlib import contextmanager
from pathlib import Path
from shutil import rmtree

MAX_FINDS = 200_000  # as many as the broker holds
SORTERS = 200
PORT = int(os.environ["PORT"])
FLAGS = f"--listen 127.0.0.1:{PORT} --tree tree.txt --members members.txt"
COMMAND = [os.environ["PROGRAM"], *FLAGS.split()]

SMALL_TREE = "shellfish\n bivalve\n  mussel\n limpet\nvertebrate\n fish\n"

# Four phyla, each with 2,500 species that are twelve levels down.
PHYLA, SPECIES, DEPTH = 4, 2_500, 12
LARGE_TREE = "".join(
    "".join(" " * level + f"p{phylum}_level{level}\n" for level in range(DEPTH - 1))
    + "".join(" " * DEPTH + f"p{phylum}_species{species}\n" for species in range(SPECIES))
    for phylum in range(PHYLA)
)


def write_files(tree):
    Path("tree.txt").write_text(tree)
    with open("members.txt", "w") as members:
        print("sue 0 the-secret-token-of-sue", file=members)
        print("zoe 1 the-secret-token-of-zoe", file=members)
        for sorter in range(SORTERS):
            print(f"s{sorter} 1 the-secret-token-of-s{sorter}", file=members)


# Runs the broker on the files and data that are there, and kills it afterwards.
@contextmanager
def running_broker(quorum=2, **settings):
    command = [*COMMAND, "--quorum", str(quorum)]
    server = subprocess.Popen(command, stdout=subprocess.PIPE, env=os.environ | settings)
    try:
        greeting = timed("starting", server.stdout.readline)
        assert greeting.startswith(b"listening on"), "the broker didn't start"
        yield server
    finally:
        server.kill()
        server.wait()


def fresh_broker(tree, **settings):
    rmtree("data", ignore_errors=True)
    write_files(tree)
    return running_broker(**settings)


class Client:
    def __init__(self, name):
        self.socket = socket.create_connection(("127.0.0.1", PORT), timeout=120)
        self.lines = self.socket.makefile()
        assert self.ask(f"LOGIN the-secret-token-of-{name}").startswith("OK ")

    def send(self, line):
        self.socket.sendall(f"{line}\n".encode())

    def read(self):
        return self.lines.readline().rstrip("\n")

    def ask(self, line):
        self.send(line)
        return self.read()

    def ask_promptly(self, line):
        return within(1, line, lambda: self.ask(line), is_quiet=True)

    # Returns the lines up to and including the next reply or goodbye.
    def read_listing(self, after_line=lambda: None):
        lines = [self.read()]
        while lines[-1].startswith(("ENTER", "DISPUTE", "FIND")):
            after_line()
            lines.append(self.read())
        return lines


# Has the sorters send their lines all at once, and expects an OK for each, with this revision if
# one is given. `meanwhile` is called while the broker is working through them.
def upload(shares, revision=None, meanwhile=lambda: None):
    clients = [Client(f"s{sorter}") for sorter in range(len(shares))]
    for first in range(0, max(map(len, shares)), 1_000):
        parts = [share[first : first + 1_000] for share in shares]
        for client, part in zip(clients, parts):
            client.socket.sendall("".join(f"{line}\n" for line in part).encode())
        meanwhile()
        for client, part in zip(clients, parts):
            for line in part:
                reply = client.read()
                is_ok = reply.startswith("OK ") if revision is None else reply == f"OK {revision}"
                assert is_ok, f"{line} got {reply!r}"


def label(number):
    return f"f{number:06}"


# Has the first hundred sorters identify these finds. Each group that's given for a find is another
# sorter's opinion of it.
def identify(numbers, groups_of):
    shares = [[] for _ in range(100)]
    for number in numbers:
        for turn, group in enumerate(groups_of(number)):
            shares[(number + turn) % 100].append(f"IDENTIFY {label(number)} {group}")
    upload(shares)


def timed(what, work):
    return within(math.inf, what, work)


def within(seconds, what, work, is_quiet=False):
    began = time.monotonic()
    result = work()
    taken = time.monotonic() - began
    if not is_quiet:
        print(f"{what}: {taken:.1f} s", flush=True)
    assert taken < seconds, f"{what} took over {seconds} s"
    return result


def listing_of(client, command):
    client.send(command)
    return client.read_listing()


# Subscribes to each branch in turn, on one connection, and expects its listing.
def subscribe_to_each(what, listings):
    sue, deadline = Client("sue"), time.monotonic() + 10

    def subscribe():
        for branch, listing in listings.items():
            assert listing_of(sue, f"SUBSCRIBE {branch}") == listing, branch
            assert time.monotonic() < deadline, f"{what} took over 10 s"

    timed(what, subscribe)


# Spreads the large tree's species evenly through a dig.
def species_of(number):
    return f"p{number % PHYLA}_species{number // PHYLA % SPECIES}"
