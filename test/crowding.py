#!/usr/bin/env python3
"""Checks that one member can't hold all of the built node's transfers, from however many addresses.

The test runner sets PROGRAM and PORT, and starts this in an empty folder.
"""
import hashlib
import os
import socket
import subprocess
import time

PORT = int(os.environ["PORT"])
WORK = hashlib.sha256(b"work").hexdigest()


class Member:
    def __init__(self, name, address="127.0.0.1"):
        self.socket = socket.create_connection(("127.0.0.1", PORT), 45, (address, 0))
        self.input = self.socket.makefile("rb")
        self.ask(f"HELLO secret-token-of-{name}")

    def send(self, text):
        self.socket.sendall(text.encode())

    def expect_ok(self):
        reply = self.input.readline()
        assert reply.startswith(b"OK"), reply

    def ask(self, request, body=""):
        self.send(f"{request}\n{body}")
        self.expect_ok()


def stalled_uploads_leave_room():
    ana = Member("ana")
    ana.ask("PROPOSE salta 1 1")
    ana.ask(f"DEPOSIT {WORK} 4", "work")

    stalled = [Member("beto", f"127.0.0.{2 + i}") for i in range(12)]
    for beto in stalled:
        beto.send(f"DEPOSIT {WORK} 4\nw")
    time.sleep(1)

    ana.ask(f"FETCH {WORK}")
    assert ana.input.read(4) == b"work"


with open("tokens", "w") as file:
    file.write("owner 1 secret-token-of-owner\n")
    file.writelines(f"{name} 0 secret-token-of-{name}\n" for name in ["ana", "beto"])

node = subprocess.Popen(
    [os.environ["PROGRAM"], "--listen", f"127.0.0.1:{PORT}", "--home", "rosario",
     "--tokens", "tokens", "--data", "data"],
    env={**os.environ, "PLAINTEXT": "1"}, stdout=subprocess.PIPE)
try:
    assert node.stdout.readline().startswith(b"listening"), "the node didn't start"
    Member("owner").ask("SPACE 100")
    stalled_uploads_leave_room()
finally:
    node.kill()
