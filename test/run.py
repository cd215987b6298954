#!/usr/bin/env python3
"""Runs the built node over TLS, with the largest pieces, many clients at once, and a kill."""
import os
import socket
from concurrent.futures import ThreadPoolExecutor

from harness import LARGEST_PIECE, Node, digest, expect, token_of, write_tokens

PARTNERS = ["ana", "beto", "caro"]

write_tokens(PARTNERS)
node = Node()
node.make_certificate()
owner = node.start(tls=True).sign_in()
expect(owner.ask("SPACE 1000"), "OK set_aside=1000 promised=0")
for name in PARTNERS:
    expect(node.sign_in(name).ask(f"PROPOSE {name}-town 128 128"), "OK accepted")

# Twelve of the largest deposits race for room that takes eight.
pieces = [os.urandom(LARGEST_PIECE) for _ in range(12)]
with ThreadPoolExecutor(12) as pool:
    replies = list(pool.map(lambda piece: node.sign_in("ana").upload("DEPOSIT", piece), pieces))
expect(sorted(replies), ["ERR quota"] * 4 + ["OK"] * 8)
expect(node.sign_in("beto").ask(f"DEPOSIT {digest(b'')} {LARGEST_PIECE + 1}"), "ERR syntax")

# There's more than a page of the owner's pieces, so each partner needs several polls.
for piece in [pieces[0]] + [os.urandom(size) for size in range(1, 150)]:
    expect(owner.upload("ADD", piece), "OK")
with ThreadPoolExecutor(3) as pool:
    list(pool.map(lambda name: node.sign_in(name).do_tasks(), PARTNERS))

node.kill()
node.start(tls=True)
owner, ana = node.sign_in(), node.sign_in("ana")
expect(owner.ask("REPORT"), "OK protected=150 weak=0 unprotected=0 wanted=0")
expect(digest(owner.download(f"GET {digest(pieces[0])}")), digest(pieces[0]))
for piece, reply in zip(pieces, replies):
    if reply == "OK":
        expect(digest(ana.download(f"FETCH {digest(piece)}")), digest(piece))

# A wrong answer about the largest piece is judged while its sender holds all its transfer slots.
extra = os.urandom(LARGEST_PIECE)
expect(owner.upload("ADD", extra), "OK")
expect(ana.tasks(), [["collect", digest(extra), str(LARGEST_PIECE)]])
ana.download(f"COLLECT {digest(extra)}")
[check] = ana.tasks()
slow = [node.sign_in("ana") for _ in range(3)]
for client in slow:
    client.send(f"DEPOSIT {digest(extra)} {LARGEST_PIECE}", extra[:-1])
expect(ana.answer(check, b"guess"), "OK failed")
assert "strikes=1" in ana.ask("POLL")
for client in slow:
    client.socket.shutdown(socket.SHUT_RDWR)

# A token that's sent in the clear gets nowhere.
with socket.create_connection(("127.0.0.1", node.port), timeout=60) as plain:
    plain.sendall(f"HELLO {token_of('owner')}\nSPACE 999\n".encode())
    try:
        assert b"OK" not in plain.recv(100)
    except ConnectionResetError:
        pass
expect(owner.ask("SPACE"), "OK set_aside=1000 promised=384")

node.shut_down()
