#!/usr/bin/env python3
# Does what test/slow_readers.py does, with the slow readers listing the waiting finds.
import sys
from pathlib import Path

sys.path.insert(0, str(Path(__file__).resolve().parent.parent / "test"))
from broker import SMALL_TREE, fresh_broker, label
from slow_readers import FINDS, upload_past_slow_readers

listing = [f"FIND {label(number)} shellfish -" for number in range(FINDS)]
with fresh_broker(SMALL_TREE, STET_MEMORY="200M"):
    upload_past_slow_readers(["mussel", "limpet"], "WAITING", listing)
