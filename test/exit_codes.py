#!/usr/bin/env python3
"""Checks how the built node exits when it can't start, and that a running one isn't disturbed."""
from pathlib import Path

from harness import Client, Node, expect, token_of, write_tokens

write_tokens(["Ana"])
first = Node().start()
expect(Client(first).ask(f"HELLO {token_of('Ana')}"), "ERR token")

expect(Node().launch().exit_code(), 3)
expect(Node("other", home="Rosario").launch().exit_code(), 2)
Path("empty").mkdir()
expect(Node("empty").launch(DATA_THERE="1").exit_code(), 2)
expect(first.sign_in().ask("SPACE 5"), "OK set_aside=5 promised=0")
first.shut_down()
