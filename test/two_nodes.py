#!/usr/bin/env python3
"""Has one built node call another over TLS, with self-signed certificates and the largest pieces.

The test runner sets PROGRAM, and starts this in an empty folder.
"""
import hashlib
import os
import shutil
import socket
import ssl
import subprocess
from concurrent.futures import ThreadPoolExecutor
from pathlib import Path

LARGEST = 16 << 20
TOKEN = "secret-token-of-rosa"


def digest(data):
    return hashlib.sha256(data).hexdigest()


def expect(got, wanted):
    assert got == wanted, f"got {got!r:.200}, wanted {wanted!r:.200}"


def make_certificate(name):
    """Returns its fingerprint."""
    subprocess.run(
        f"openssl req -x509 -newkey rsa:2048 -nodes -keyout {name}.key -out {name}.pem -days 1"
        f" -subj /CN={name}".split(), check=True, capture_output=True)
    return digest(ssl.PEM_cert_to_DER_cert(Path(f"{name}.pem").read_text()))


class Node:
    def __init__(self, name, home):
        self.name, self.home, self.fingerprint = name, home, make_certificate(name)
        self.process = None

    def start(self, plain=False):
        self.stop()
        tls = {"TLS_CERT": f"{self.name}.pem", "TLS_KEY": f"{self.name}.key"}
        self.process = subprocess.Popen(
            [os.environ["PROGRAM"], "--listen", "127.0.0.1:0", "--home", self.home,
             "--tokens", "tokens", "--data", self.name],
            env={**os.environ, **({"PLAINTEXT": "1"} if plain else tls)},
            stdout=subprocess.PIPE, stderr=open(f"{self.name}.log", "a"))
        self.port = int(self.process.stdout.readline().rpartition(b":")[2])
        self.socket = socket.create_connection(("127.0.0.1", self.port), timeout=60)
        if not plain:
            context = ssl.create_default_context(cafile=f"{self.name}.pem")
            context.check_hostname = False
            self.socket = context.wrap_socket(self.socket)
        self.input = self.socket.makefile("rb")
        expect(self.ask("HELLO secret-token-of-owner"), "OK owner")
        assert self.ask("SPACE 1000").startswith("OK")

    def stop(self):
        if self.process:
            self.process.kill()
            self.process.wait()

    def ask(self, request, body=b""):
        """Returns the last line of the reply."""
        self.socket.sendall(request.encode() + b"\n" + body)
        reply = self.input.readline().decode().strip()
        for _ in range(int(reply.partition("lines=")[2] or 0)):
            reply = self.input.readline().decode().strip()
        assert TOKEN not in reply
        return reply

    def add(self, piece):
        expect(self.ask(f"ADD {digest(piece)} {len(piece)}", piece), "OK")

    def set_peer(self, port, fingerprint):
        return self.ask(f"PEER ana 127.0.0.1:{port} {fingerprint} {TOKEN}")


def overhear(listener):
    """Takes one call with Ana's certificate, and returns what it was sent."""
    context = ssl.SSLContext(ssl.PROTOCOL_TLS_SERVER)
    context.load_cert_chain("ana.pem", "ana.key")
    with listener.accept()[0] as caller:
        caller.settimeout(60)
        try:
            return context.wrap_socket(caller, server_side=True).recv(100)
        except (ConnectionError, ssl.SSLError):
            return b""


Path("tokens").write_text(f"owner 1 secret-token-of-owner\nrosa 0 {TOKEN}\n")
mine, hers = Node("rosa", "rosario"), Node("ana", "cordoba")
try:
    mine.start()
    hers.start()
    expect(mine.set_peer(hers.port, hers.fingerprint), "OK")
    expect(mine.ask("OFFER ana cordoba 80 100"), "OK accepted")
    piece = os.urandom(LARGEST)
    mine.add(piece)
    hers.add(os.urandom(LARGEST))
    expect(mine.ask("CALL ana"), "OK")
    assert mine.ask("PIECES").endswith("weak copies=1 locations=1 ana:passed")
    assert hers.ask("PIECES").endswith("weak copies=1 locations=1 rosa:passed")

    # Only the certificate that was named is sent anything.
    with socket.create_server(("127.0.0.1", 0)) as listener, ThreadPoolExecutor(1) as pool:
        listener.settimeout(60)
        for fingerprint, heard in [(mine.fingerprint, ""), (hers.fingerprint, f"HELLO {TOKEN}\n")]:
            overheard = pool.submit(overhear, listener)
            expect(mine.set_peer(listener.getsockname()[1], fingerprint), "OK")
            expect(mine.ask("CALL ana"), "ERR call_failed")
            expect(overheard.result().decode(), heard)
    assert "certificate" in Path("rosa.log").read_text()
    expect(mine.set_peer(hers.port, hers.fingerprint), "OK")
    expect(mine.ask("CALL ana"), "OK")
    expect(mine.set_peer(hers.port, "plain"), "ERR syntax")

    # My disk is lost. The new node runs unencrypted, and can still make an encrypted call.
    mine.stop()
    shutil.rmtree("rosa")
    mine.start(plain=True)
    expect(mine.set_peer(hers.port, hers.fingerprint), "OK")
    expect(mine.ask("RESTORE ana"), "OK restored=1 failed=0")
    expect(mine.ask(f"GET {digest(piece)}"), f"OK {LARGEST}")
    expect(digest(mine.input.read(LARGEST)), digest(piece))

    # A peer that was saved as plain isn't called once my node runs with TLS.
    hers.start(plain=True)
    expect(mine.set_peer(hers.port, "plain"), "OK")
    expect(mine.ask("RESTORE ana"), "OK restored=0 failed=0")
    mine.start()
    expect(mine.ask("RESTORE ana"), "ERR call_failed")

    for node in [mine, hers]:
        node.process.terminate()
        expect(node.process.wait(20), 0)
        assert TOKEN not in Path(f"{node.name}.log").read_text()
finally:
    mine.stop()
    hers.stop()
