#!/usr/bin/env python3
"""Has two built nodes swap the most pieces that they allow, and times each kind of call.

Run it in an empty folder, with the program's path in PROGRAM. It takes about half an hour,
nearly all of it in waits for the disk.
"""
import os
import sys
from concurrent.futures import ThreadPoolExecutor
from pathlib import Path

sys.path.insert(0, str(Path(__file__).resolve().parent.parent / "test"))
from harness import Node, timed, token_of, write_tokens

MOST = int(os.environ.get("PIECES", 100_000))
SPACE = (MOST - 1) // 256  # in MiB, so that a few pieces are left over
HELD = SPACE * 256
OFFER = f"OFFER ana cordoba {SPACE} {SPACE}"
REPORT = f"OK protected=0 weak={HELD} unprotected={MOST - HELD} "


# Each request has a connection of its own, since one would be closed while it was idle.
def tell(node, request, start="OK"):
    timed(f"{node.name}: {request}", lambda: node.sign_in().do(request, start))


def fill(node, label, count):
    tell(node.start(), "SPACE 1000")
    node.upload_all("owner", "ADD", [f"{node.name} {label} {i}".encode() for i in range(count)])


def introduce(caller, called):
    tell(caller, f"PEER {called.name} 127.0.0.1:{called.port} plain {token_of(caller.name)}")


write_tokens(["rosa", "ana"])
mine, hers = Node("rosa", "rosario", timeout=3600), Node("ana", "cordoba", timeout=3600)
with ThreadPoolExecutor(2) as pool:
    list(pool.map(lambda node: fill(node, "old", MOST), [mine, hers]))
introduce(mine, hers)
tell(mine, OFFER, "OK accepted")
for _ in range(2):
    tell(mine, "CALL ana")
for node in [mine, hers]:
    tell(node, "REPORT", REPORT)

# Each new node is given new pieces first, which have to give way to the old ones.
hers.lose_disk()
fill(hers, "new", MOST - HELD)
introduce(mine, hers)
tell(mine, "CALL ana")
tell(mine, "REPORT", f"OK protected=0 weak=0 unprotected={MOST} ")
tell(mine, OFFER, "OK accepted")
tell(mine, "CALL ana")
introduce(hers, mine)
tell(hers, "RESTORE rosa", f"OK restored={HELD} failed=0")
tell(mine, "CALL ana")
for node in [mine, hers]:
    tell(node, "REPORT", REPORT)

mine.lose_disk()
fill(mine, "new", MOST - HELD)
introduce(mine, hers)
tell(mine, OFFER, "OK accepted")
tell(mine, "CALL ana")
tell(mine, "RESTORE ana", f"OK restored={HELD} failed=0")
tell(mine, "RESTORE ana", "OK restored=0 failed=0")
tell(mine, "CALL ana")
tell(mine, "REPORT", REPORT)
