#!/usr/bin/env python3
"""Starts the built node on data from earlier releases.

One saved passes without their dates. In its data, Ana, Beto and Caro have each just passed a check
on the owner's piece, "work".
Another had no GRACE. In its data, Ana has just sent LEAVE, and Beto has yet to acknowledge a notice.
The test runner sets PROGRAM and PORT, and starts this in an empty folder.
"""
import hashlib
import os
import shutil
import socket
import subprocess
from pathlib import Path

PORT = int(os.environ["PORT"])
PARTNERS = ["ana", "beto", "caro"]


def ask(name, request):
    """Returns the lines of the reply."""
    with socket.create_connection(("127.0.0.1", PORT), 45) as connection:
        connection.sendall(f"HELLO secret-token-of-{name}\n{request}\n".encode())
        replies = connection.makefile()
        assert replies.readline().startswith("OK")
        first = replies.readline().strip()
        count = int(first.partition("lines=")[2] or 0)
        return [first] + [replies.readline().strip() for _ in range(count)]


def start():
    node = subprocess.Popen(
        [os.environ["PROGRAM"], "--listen", f"127.0.0.1:{PORT}", "--home", "rosario",
         "--tokens", "tokens", "--data", "data"],
        env={**os.environ, "PLAINTEXT": "1", "DATA_THERE": "1"}, stdout=subprocess.PIPE)
    assert node.stdout.readline().startswith(b"listening"), "the node didn't start"
    return node


def expect_piece(ending):
    _, line = ask("owner", "PIECES")
    assert line.endswith(ending), line


def pass_check(name):
    standing, task = ask(name, "POLL")
    assert "strikes=0" in standing, standing
    _, piece, nonce, _, _ = task.split()
    answer = hashlib.sha256(f"{nonce}work".encode()).hexdigest()
    assert ask(name, f"ANSWER {piece} {nonce} {answer}") == ["OK passed"]


def unpack(fixture):
    subprocess.run(["tar", "-xzf", Path(__file__).parent / "fixtures" / fixture], check=True)


def last_fields():
    return [line.split()[-1] for line in ask("owner", "PARTNERS")[1:]]


with open("tokens", "w") as file:
    file.write("owner 1 secret-token-of-owner\n")
    file.writelines(f"{name} 0 secret-token-of-{name}\n" for name in PARTNERS)

unpack("undated_passes.tar.gz")
node = start()
try:
    expect_piece("unprotected copies=0 locations=0 ana:lapsed beto:lapsed caro:lapsed")
    pass_check("ana")

    # The piece's row has been saved again, with both kinds of pass in it.
    node.kill()
    node.wait()
    node = start()
    expect_piece("weak copies=1 locations=1 ana:passed beto:lapsed caro:lapsed")
    pass_check("beto")
    pass_check("caro")
    expect_piece("protected copies=3 locations=3 ana:passed beto:passed caro:passed")
finally:
    node.kill()
    node.wait()

shutil.rmtree("data")
unpack("fixed_grace.tar.gz")
node = start()
try:
    assert ask("owner", "GRACE") == ["OK grace_hours=720"]
    assert last_fields() == ["hours_left=720", "swap=notice"]

    # Only the grace period that starts afterward gets the new length.
    assert ask("owner", "GRACE 168") == ["OK grace_hours=168"]
    assert ask("beto", "ACK") == ["OK"]
    node.kill()
    node.wait()
    node = start()
    assert ask("owner", "GRACE") == ["OK grace_hours=168"]
    assert last_fields() == ["hours_left=720", "hours_left=168"]
finally:
    node.kill()
