#!/usr/bin/env python3
"""Runs the built node over TLS, with the largest pieces, many clients at once, and a kill.

The test runner sets PROGRAM and PORT, and starts this in an empty folder.
"""
import hashlib
import os
import socket
import ssl
import subprocess
from concurrent.futures import ThreadPoolExecutor

PORT = int(os.environ["PORT"])
LARGEST = 16 << 20
PARTNERS = ["ana", "beto", "caro"]
COMMAND = [os.environ["PROGRAM"], "--listen", f"127.0.0.1:{PORT}", "--home", "rosario",
           "--tokens", "tokens", "--data", "data"]
ENV = {**os.environ, "TLS_CERT": "cert.pem", "TLS_KEY": "key.pem"}


def digest(data):
    return hashlib.sha256(data).hexdigest()


def expect(got, wanted):
    assert got == wanted, f"got {got!r:.200}, wanted {wanted!r:.200}"


class Member:
    def __init__(self, name):
        context = ssl.create_default_context(cafile="cert.pem")
        plain = socket.create_connection(("127.0.0.1", PORT), timeout=60)
        self.socket = context.wrap_socket(plain, server_hostname="localhost")
        self.input = self.socket.makefile("rb")
        assert self.ask(f"HELLO secret-token-of-{name}").startswith("OK")

    def line(self):
        return self.input.readline().decode().rstrip("\n")

    def ask(self, request, body=b""):
        self.socket.sendall(request.encode() + b"\n" + body)
        return self.line()

    def upload(self, command, piece):
        return self.ask(f"{command} {digest(piece)} {len(piece)}", piece)

    def download(self, request):
        status, size = self.ask(request).split()
        expect(status, "OK")
        return self.input.read(int(size))

    def only_task(self):
        expect(self.ask("POLL").split("lines=")[1], "1")
        return self.line().split()

    def do_tasks(self):
        held = {}
        while count := int(self.ask("POLL").split("lines=")[1]):
            for task in [self.line().split() for _ in range(count)]:
                if task[0] == "collect":
                    held[task[1]] = self.download(f"COLLECT {task[1]}")
                else:
                    _, piece, nonce, offset, length = task
                    spot = held[piece][int(offset):][:int(length)]
                    answer = digest(nonce.encode() + spot)
                    expect(self.ask(f"ANSWER {piece} {nonce} {answer}"), "OK passed")


def start():
    node = subprocess.Popen(COMMAND, env=ENV, stdout=subprocess.PIPE)
    assert node.stdout.readline().startswith(b"listening"), "the node didn't start"
    return node


subprocess.run(
    "openssl req -x509 -newkey rsa:2048 -nodes -keyout key.pem -out cert.pem -days 1"
    " -subj /CN=localhost -addext subjectAltName=DNS:localhost".split(),
    check=True, capture_output=True)
with open("tokens", "w") as file:
    file.write("owner 1 secret-token-of-owner\n")
    file.writelines(f"{name} 0 secret-token-of-{name}\n" for name in PARTNERS)

node = start()
try:
    owner = Member("owner")
    expect(owner.ask("SPACE 1000"), "OK set_aside=1000 promised=0")
    for name in PARTNERS:
        expect(Member(name).ask(f"PROPOSE {name}-town 128 128"), "OK accepted")

    # Twelve of the largest deposits race for room that takes eight.
    pieces = [os.urandom(LARGEST) for _ in range(12)]
    with ThreadPoolExecutor(12) as pool:
        replies = list(pool.map(lambda piece: Member("ana").upload("DEPOSIT", piece), pieces))
    expect(sorted(replies), ["ERR quota"] * 4 + ["OK"] * 8)
    expect(Member("beto").ask(f"DEPOSIT {digest(b'')} {LARGEST + 1}"), "ERR syntax")

    # There's more than a page of the owner's pieces, so each partner needs several polls.
    for piece in [pieces[0]] + [os.urandom(size) for size in range(1, 150)]:
        expect(owner.upload("ADD", piece), "OK")
    with ThreadPoolExecutor(3) as pool:
        list(pool.map(lambda name: Member(name).do_tasks(), PARTNERS))

    node.kill()
    node.wait()
    node = start()
    owner, ana = Member("owner"), Member("ana")
    expect(owner.ask("REPORT"), "OK protected=150 weak=0 unprotected=0 wanted=0")
    expect(digest(owner.download(f"GET {digest(pieces[0])}")), digest(pieces[0]))
    for piece, reply in zip(pieces, replies):
        if reply == "OK":
            expect(digest(ana.download(f"FETCH {digest(piece)}")), digest(piece))

    # A wrong answer about the largest piece is judged while its sender holds all its transfer slots.
    extra = os.urandom(LARGEST)
    expect(owner.upload("ADD", extra), "OK")
    piece = digest(extra)
    expect(ana.only_task(), ["collect", piece, str(LARGEST)])
    ana.download(f"COLLECT {piece}")
    nonce = ana.only_task()[2]
    slow = [Member("ana") for _ in range(3)]
    for member in slow:
        member.socket.sendall(f"DEPOSIT {piece} {LARGEST}\n".encode() + extra[:-1])
    expect(ana.ask(f"ANSWER {piece} {nonce} {digest(b'guess')}"), "OK failed")
    assert "strikes=1" in ana.ask("POLL")
    for member in slow:
        member.socket.shutdown(socket.SHUT_RDWR)

    # A token that's sent in the clear gets nowhere.
    with socket.create_connection(("127.0.0.1", PORT), timeout=60) as plain:
        plain.sendall(b"HELLO secret-token-of-owner\nSPACE 999\n")
        try:
            assert b"OK" not in plain.recv(100)
        except ConnectionResetError:
            pass
    expect(owner.ask("SPACE"), "OK set_aside=1000 promised=384")

    node.terminate()
    expect(node.wait(20), 0)
finally:
    node.kill()
