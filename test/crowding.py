#!/usr/bin/env python3
"""Checks that one member can't hold all of the built node's transfers, from however many addresses."""
import time

from harness import Node, digest, expect, write_tokens

WORK = digest(b"work")

write_tokens(["ana", "beto"])
node = Node(timeout=45).start()  # That's less than the minute for which a transfer waits its turn.
node.sign_in().do("SPACE 100")
ana = node.sign_in("ana")
ana.do("PROPOSE salta 1 1")
expect(ana.upload("DEPOSIT", b"work"), "OK")

stalled = [node.sign_in("beto", f"127.0.0.{2 + i}") for i in range(12)]
for beto in stalled:
    beto.send(f"DEPOSIT {WORK} 4", b"w")
time.sleep(1)

expect(ana.download(f"FETCH {WORK}"), b"work")
