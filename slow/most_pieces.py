#!/usr/bin/env python3
"""Fills the built node with the most pieces that it allows, and times each command.

Run it in an empty folder, with the program's path in PROGRAM. It takes several minutes.
"""
import sys
from concurrent.futures import ThreadPoolExecutor
from pathlib import Path

sys.path.insert(0, str(Path(__file__).resolve().parent.parent / "test"))
from harness import Node, expect, timed, write_tokens

MOST = 100_000
PARTNERS = ["ana", "beto", "caro"]


def fill(member, command):
    node.upload_all(member, command, [b"%d" % i for i in range(MOST)])
    expect(node.sign_in(member).upload(command, b"one more"), "ERR quota")


write_tokens(PARTNERS)
node = Node(timeout=120).start()
node.sign_in().do("SPACE 3000")
for name in PARTNERS:
    expect(node.sign_in(name).ask(f"PROPOSE {name}-town 1000 1000"), "OK accepted")
timed("adding", lambda: fill("owner", "ADD"))
timed("depositing", lambda: fill("ana", "DEPOSIT"))
with ThreadPoolExecutor(3) as pool:
    timed("placing", lambda: list(pool.map(lambda name: node.sign_in(name).do_tasks(), PARTNERS)))

node.kill()
timed("restarting", node.start)
owner, ana = node.sign_in(), node.sign_in("ana")
timed("REPORT", lambda: owner.do("REPORT", f"OK protected={MOST} "))
for client, request in [(owner, "PIECES"), (owner, "PARTNERS"), (owner, "LOCATE ana salta"),
                        (ana, "POLL"), (ana, "LIST")]:
    timed(request, lambda: client.do(request))
