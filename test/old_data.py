#!/usr/bin/env python3
"""Starts the built node on data from earlier releases."""
import subprocess
from pathlib import Path

from harness import Node, digest, expect, write_tokens

write_tokens(["ana", "beto", "caro"])
node = Node()


def start_on(fixture):
    subprocess.run(["tar", "-xzf", Path(__file__).parent / "fixtures" / fixture], check=True)
    restart()


def restart():
    node.start(DATA_THERE="1")


def ask(member, request):
    return node.sign_in(member).ask(request)


def expect_piece(ending):
    _, line = ask("owner", "PIECES").splitlines()
    assert line.endswith(ending), line


def pass_check(name):
    standing, task = ask(name, "POLL").splitlines()
    assert "strikes=0" in standing, standing
    expect(node.sign_in(name).answer(task.split(), b"work"), "OK passed")


def last_fields():
    return [line.split()[-1] for line in ask("owner", "PARTNERS").splitlines()[1:]]


def passes_without_dates():
    """Ana, Beto and Caro have each just passed a check on the owner's piece, "work"."""
    start_on("undated_passes.tar.gz")
    expect_piece("unprotected copies=0 locations=0 ana:lapsed beto:lapsed caro:lapsed")
    pass_check("ana")

    # The piece's row has been saved again, with both kinds of pass in it.
    restart()
    expect_piece("weak copies=1 locations=1 ana:passed beto:lapsed caro:lapsed")
    pass_check("beto")
    pass_check("caro")
    expect_piece("protected copies=3 locations=3 ana:passed beto:passed caro:passed")


def notices_from_before_grace():
    """Ana has just sent LEAVE, and Beto has yet to acknowledge a notice."""
    start_on("fixed_grace.tar.gz")
    expect(ask("owner", "GRACE"), "OK grace_hours=720")
    expect(last_fields(), ["hours_left=720", "swap=notice"])

    # Only the grace period that starts afterward gets the new length.
    expect(ask("owner", "GRACE 168"), "OK grace_hours=168")
    expect(ask("beto", "ACK"), "OK")
    restart()
    expect(ask("owner", "GRACE"), "OK grace_hours=168")
    expect(last_fields(), ["hours_left=720", "hours_left=168"])


def copies_at_every_stage():
    """Each of the owner's pieces is named for how far Ana's copy has got.

    Dani's node refused two of them, took the rest, and then said swap=none.
    """
    start_on("every_stage.tar.gz")
    pieces = [b"assigned", b"collected", b"taken", b"held", b"spoiled"]
    expect(ask("owner", "PARTNERS").count("strikes=1 swap=active"), 2)

    # Whether "held" is due for a check depends on today's date.
    ana = node.sign_in("ana")
    kinds = {task[1]: task[0] for task in ana.tasks()}
    expect([kinds[digest(piece)] for piece in pieces if piece != b"held"],
           ["collect", "check", "check", "collect"])

    # Collecting again fails only the copy that had passed.
    for piece in pieces:
        expect(ana.download(f"COLLECT {digest(piece)}"), piece)
    restart()
    lines = {line.split()[0]: line for line in ask("owner", "PIECES").splitlines()[1:]}
    for piece, verdict in zip(pieces, ["unchecked", "unchecked", "lost", "lost", "wrong"]):
        expect(lines[digest(piece)].split()[-2:], [f"ana:{verdict}", "dani:lost"])


for check in [passes_without_dates, notices_from_before_grace, copies_at_every_stage]:
    check()
    node.lose_disk()
