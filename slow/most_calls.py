#!/usr/bin/env python3
"""Has two built nodes swap the most pieces that they allow, and times each kind of call.

Run it in an empty folder, with the program's path in PROGRAM. It takes about half an hour,
nearly all of it in waits for the disk.
"""
import hashlib
import os
import shutil
import socket
import subprocess
import time
from concurrent.futures import ThreadPoolExecutor

MOST = int(os.environ.get("PIECES", 100_000))
SPACE = (MOST - 1) // 256  # in MiB, so that a few pieces are left over
HELD = SPACE * 256
OFFER = f"OFFER ana cordoba {SPACE} {SPACE}"
REPORT = f"OK protected=0 weak={HELD} unprotected={MOST - HELD} "
RUNNING = []


class Node:
    def __init__(self, name, home):
        self.name = name
        self.process = subprocess.Popen(
            [os.environ["PROGRAM"], "--listen", "127.0.0.1:0", "--home", home,
             "--tokens", "tokens", "--data", name],
            env={**os.environ, "PLAINTEXT": "1"}, stdout=subprocess.PIPE)
        RUNNING.append(self.process)
        self.port = int(self.process.stdout.readline().rpartition(b":")[2])
        self.ask("SPACE 1000")

    def send(self, requests, status):
        with socket.create_connection(("127.0.0.1", self.port), timeout=3600) as connection:
            replies = connection.makefile()
            connection.sendall(b"HELLO secret-token-of-owner\n")
            replies.readline()
            for request in requests:
                connection.sendall(request)
                reply = replies.readline()
                assert reply.startswith(status), (request, reply)

    def ask(self, request, status="OK"):
        began = time.monotonic()
        self.send([f"{request}\n".encode()], status)
        print(f"{self.name}: {request}: {time.monotonic() - began:.3f} s", flush=True)

    def fill(self, label="old", count=MOST):
        pieces = [f"{self.name} {label} {i}" for i in range(count)]
        requests = [f"ADD {hashlib.sha256(piece.encode()).hexdigest()} {len(piece)}\n{piece}".encode()
                    for piece in pieces]
        with ThreadPoolExecutor(3) as pool:
            list(pool.map(lambda i: self.send(requests[i::3], "OK"), range(3)))

    def lose_disk(self):
        self.process.kill()
        self.process.wait()
        shutil.rmtree(self.name)


def introduce(mine, hers):
    mine.ask(f"PEER ana 127.0.0.1:{hers.port} plain secret-token-of-rosa")


with open("tokens", "w") as file:
    file.write("owner 1 secret-token-of-owner\n")
    file.writelines(f"{name} 0 secret-token-of-{name}\n" for name in ["rosa", "ana"])

try:
    mine, hers = Node("rosa", "rosario"), Node("ana", "cordoba")
    with ThreadPoolExecutor(2) as pool:
        list(pool.map(Node.fill, [mine, hers]))
    introduce(mine, hers)
    mine.ask(OFFER, "OK accepted")
    for _ in range(2):
        mine.ask("CALL ana")
    for node in [mine, hers]:
        node.ask("REPORT", REPORT)

    # Each new node is given new pieces first, which have to give way to the old ones.
    hers.lose_disk()
    hers = Node("ana", "cordoba")
    hers.fill("new", MOST - HELD)
    introduce(mine, hers)
    mine.ask("CALL ana")
    mine.ask("REPORT", f"OK protected=0 weak=0 unprotected={MOST} ")
    mine.ask(OFFER, "OK accepted")
    mine.ask("CALL ana")
    hers.ask(f"PEER rosa 127.0.0.1:{mine.port} plain secret-token-of-ana")
    hers.ask("RESTORE rosa", f"OK restored={HELD} failed=0")
    mine.ask("CALL ana")
    for node in [mine, hers]:
        node.ask("REPORT", REPORT)

    mine.lose_disk()
    mine = Node("rosa", "rosario")
    mine.fill("new", MOST - HELD)
    introduce(mine, hers)
    mine.ask(OFFER, "OK accepted")
    mine.ask("CALL ana")
    mine.ask("RESTORE ana", f"OK restored={HELD} failed=0")
    mine.ask("RESTORE ana", "OK restored=0 failed=0")
    mine.ask("CALL ana")
    mine.ask("REPORT", REPORT)
finally:
    for process in RUNNING:
        process.kill()
