#!/usr/bin/env python3
# With the broker's memory limited, has specialists read long listings slowly while a hundred
# sorters upload. Only a slow reader may be cut off, and what each has been told has to be right.
import time
from concurrent.futures import ThreadPoolExecutor
from threading import Event

from broker import SMALL_TREE, Client, fresh_broker, identify, label

FINDS, ROUNDS = 199_000, 4
HALVES = [range(FINDS // 2), range(FINDS // 2, FINDS)]


def upload_past_slow_readers(groups, command, listing):
    identify(range(FINDS), lambda _: groups)
    sue = Client("sue")
    assert sue.ask("SUBSCRIBE fish") == "OK 0"

    # Each reads about 10 KB a second, until the uploads are over.
    hurry, readers = Event(), []
    with ThreadPoolExecutor(ROUNDS) as pool:
        try:
            for turn in range(ROUNDS):
                client = Client("sue")
                client.send(command)
                readers.append(pool.submit(client.read_listing, lambda: hurry.wait(0.003)))
                time.sleep(0.5)
                identify(HALVES[turn % 2], lambda _: groups[:1])
        finally:
            hurry.set()

    assert sue.ask("PING") == "OK" and Client("sue").ask("PING") == "OK"
    for reader in readers:
        *lines, ending = reader.result()
        assert lines == listing[: len(lines)]
        assert ending == "BYE behind" or (ending, len(lines)) == (f"OK {FINDS}", FINDS), ending


if __name__ == "__main__":
    notices = [f"ENTER mussel {label(number)} mussel {number + 1}" for number in range(FINDS)]
    with fresh_broker(SMALL_TREE, STET_MEMORY="200M"):
        upload_past_slow_readers(["mussel", "mussel"], "SUBSCRIBE mussel", notices)
