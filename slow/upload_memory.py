#!/usr/bin/env python3
# Checks README.md's advice on memory: a full dig is uploaded under each of its limits, and nothing
# is refused. It prints the most memory that the broker used.
import sys
from pathlib import Path

ROOT = Path(__file__).resolve().parent.parent
sys.path.insert(0, str(ROOT / "test"))
from broker import MAX_FINDS, fresh_broker, upload

SORTERS = 100
TUATUA, MUSSEL = "paphies_subtriangulata", "mytilus_planulatus"


# Each sorter has a run of labels, and goes through the others' runs in turn. So every find waits
# for a while, even if it ends up agreed, which took more memory than the other orders tried.
def upload_under(limit, groups):
    shares = [[] for _ in range(SORTERS)]
    for number in range(MAX_FINDS):
        for turn, group in enumerate(groups):
            sorter = (number * SORTERS // MAX_FINDS + turn) % SORTERS
            shares[sorter].append(f"IDENTIFY f{number:019} {group}")

    with fresh_broker((ROOT / "example/tree.txt").read_text(), STET_MEMORY=limit) as server:
        upload(shares)
        status = Path(f"/proc/{server.pid}/status").read_text().split()
        print(f"{limit}: used {int(status[status.index('VmHWM:') + 1]) // 1024} MB", flush=True)


upload_under("200M", [TUATUA, TUATUA])
upload_under("250M", [TUATUA, MUSSEL])
upload_under("900M", [TUATUA, MUSSEL] * 5)
