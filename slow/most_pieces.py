#!/usr/bin/env python3
"""Fills the built node with the most pieces that it allows, and times each command.

Run it in an empty folder, with the program's path in PROGRAM and a free port in PORT. It takes
several minutes.
"""
import hashlib
import os
import socket
import subprocess
import time
from concurrent.futures import ThreadPoolExecutor

PORT = int(os.environ["PORT"])
MOST = 100_000
PARTNERS = ["ana", "beto", "caro"]
COMMAND = [os.environ["PROGRAM"], "--listen", f"127.0.0.1:{PORT}", "--home", "rosario",
           "--tokens", "tokens", "--data", "data"]


def digest(data):
    return hashlib.sha256(data).hexdigest()


PIECES = {digest(piece): piece for piece in (b"%d" % i for i in range(MOST))}


class Member:
    def __init__(self, name):
        self.socket = socket.create_connection(("127.0.0.1", PORT), timeout=120)
        self.input = self.socket.makefile("rb")
        self.ask(f"HELLO secret-token-of-{name}")

    def ask(self, request, body=b"", status="OK"):
        self.socket.sendall(request.encode() + b"\n" + body)
        reply = self.input.readline().decode().strip()
        assert reply.startswith(status), (request, reply)
        count = int(reply.partition("lines=")[2] or 0)
        return reply, [self.input.readline().decode().split() for _ in range(count)]

    def upload(self, command, pieces, status="OK"):
        for piece in pieces:
            self.ask(f"{command} {digest(piece)} {len(piece)}", piece, status)

    def do_tasks(self):
        while tasks := self.ask("POLL")[1]:
            for kind, piece, detail, *_ in tasks:
                if kind == "collect":
                    self.ask(f"COLLECT {piece}")
                    assert self.input.read(int(detail)) == PIECES[piece]
                else:
                    answer = digest(detail.encode() + PIECES[piece])
                    self.ask(f"ANSWER {piece} {detail} {answer}", status="OK passed")


def timed(label, work):
    began = time.monotonic()
    result = work()
    print(f"{label}: {time.monotonic() - began:.3f} s", flush=True)
    return result


def start():
    node = subprocess.Popen(COMMAND, env={**os.environ, "PLAINTEXT": "1"}, stdout=subprocess.PIPE)
    assert node.stdout.readline().startswith(b"listening"), "the node didn't start"
    return node


def fill(name, command):
    pieces = list(PIECES.values())
    with ThreadPoolExecutor(3) as pool:
        list(pool.map(lambda i: Member(name).upload(command, pieces[i::3]), range(3)))
    Member(name).upload(command, [b"one more"], status="ERR quota")


with open("tokens", "w") as file:
    file.write("owner 1 secret-token-of-owner\n")
    file.writelines(f"{name} 0 secret-token-of-{name}\n" for name in PARTNERS)

node = start()
try:
    Member("owner").ask("SPACE 3000")
    for name in PARTNERS:
        Member(name).ask(f"PROPOSE {name}-town 1000 1000", status="OK accepted")
    timed("adding", lambda: fill("owner", "ADD"))
    timed("depositing", lambda: fill("ana", "DEPOSIT"))
    with ThreadPoolExecutor(3) as pool:
        timed("placing", lambda: list(pool.map(lambda name: Member(name).do_tasks(), PARTNERS)))

    node.kill()
    node.wait()
    node = timed("restarting", start)
    owner, ana = Member("owner"), Member("ana")
    timed("REPORT", lambda: owner.ask("REPORT", status=f"OK protected={MOST} "))
    for member, request in [(owner, "PIECES"), (owner, "PARTNERS"), (owner, "LOCATE ana salta"),
                            (ana, "POLL"), (ana, "LIST")]:
        timed(request, lambda: member.ask(request))
finally:
    node.kill()
