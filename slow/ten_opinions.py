#!/usr/bin/env python3
# Times NEXT in a full dig that has ten opinions of each find.
import sys
from pathlib import Path

sys.path.insert(0, str(Path(__file__).resolve().parent.parent / "test"))
from broker import LARGE_TREE, MAX_FINDS, Client
from broker import fresh_broker, label, running_broker, species_of, upload, within


def expect_nothing(seconds, what, sorter, command):
    client = Client(sorter)
    assert within(seconds, what, lambda: client.ask(command)) == "OK -"


with fresh_broker(LARGE_TREE):
    share = [f"IDENTIFY {label(number)} {species_of(number)}" for number in range(MAX_FINDS)]
    upload([share] * 10)
    expect_nothing(0.1, "NEXT with every find agreed", "zoe", "NEXT")

# With this quorum every find is waiting.
with running_broker(quorum=11):
    expect_nothing(1, "NEXT by a sorter who has seen them all", "s0", "NEXT")
