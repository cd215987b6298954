#!/usr/bin/env python3
"""Has one built node call another over TLS, with self-signed certificates and the largest pieces."""
import os
import socket
import ssl
from concurrent.futures import ThreadPoolExecutor

from harness import LARGEST_PIECE, Node, digest, expect, token_of, write_tokens

TOKEN = token_of("rosa")


def start(node, tls):
    """Returns its owner's connection."""
    owner = node.start(tls).sign_in()
    owner.do("SPACE 1000")
    return owner


def peer(port, fingerprint):
    return f"PEER ana 127.0.0.1:{port} {fingerprint} {TOKEN}"


def overhear(listener):
    """Takes one call with Ana's certificate, and returns what it was sent."""
    context = ssl.SSLContext(ssl.PROTOCOL_TLS_SERVER)
    context.load_cert_chain("ana.pem", "ana.key")
    with listener.accept()[0] as caller:
        caller.settimeout(60)
        try:
            return context.wrap_socket(caller, server_side=True).recv(100)
        except (ConnectionError, ssl.SSLError):
            return b""


write_tokens(["rosa"])
mine, hers = Node("rosa", "rosario"), Node("ana", "cordoba")
for node in [mine, hers]:
    node.make_certificate()

me, ana = start(mine, tls=True), start(hers, tls=True)
expect(me.ask(peer(hers.port, hers.fingerprint)), "OK")
expect(me.ask("OFFER ana cordoba 80 100"), "OK accepted")
piece = os.urandom(LARGEST_PIECE)
expect(me.upload("ADD", piece), "OK")
expect(ana.upload("ADD", os.urandom(LARGEST_PIECE)), "OK")
expect(me.ask("CALL ana"), "OK")
assert me.ask("PIECES").endswith("weak copies=1 locations=1 ana:passed")
assert ana.ask("PIECES").endswith("weak copies=1 locations=1 rosa:passed")

# Only the certificate that was named is sent anything.
with socket.create_server(("127.0.0.1", 0)) as listener, ThreadPoolExecutor(1) as pool:
    listener.settimeout(60)
    for fingerprint, heard in [(mine.fingerprint, ""), (hers.fingerprint, f"HELLO {TOKEN}\n")]:
        overheard = pool.submit(overhear, listener)
        expect(me.ask(peer(listener.getsockname()[1], fingerprint)), "OK")
        expect(me.ask("CALL ana"), "ERR call_failed")
        expect(overheard.result().decode(), heard)
assert "certificate" in mine.log()
expect(me.ask(peer(hers.port, hers.fingerprint)), "OK")
expect(me.ask("CALL ana"), "OK")
expect(me.ask(peer(hers.port, "plain")), "ERR syntax")

# My disk is lost. The new node runs unencrypted, and can still make an encrypted call.
mine.lose_disk()
me = start(mine, tls=False)
expect(me.ask(peer(hers.port, hers.fingerprint)), "OK")
expect(me.ask("RESTORE ana"), "OK restored=1 failed=0")
expect(digest(me.download(f"GET {digest(piece)}")), digest(piece))

# A peer that was saved as plain isn't called once my node runs with TLS.
start(hers, tls=False)
expect(me.ask(peer(hers.port, "plain")), "OK")
expect(me.ask("RESTORE ana"), "OK restored=0 failed=0")
me = start(mine, tls=True)
expect(me.ask("RESTORE ana"), "ERR call_failed")

for node in [mine, hers]:
    node.shut_down()
    assert TOKEN not in node.log()
