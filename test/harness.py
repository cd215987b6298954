"""Starts built nodes and talks to them, for the scripts here and in slow/.

A script runs in an empty folder, with the built program's path in PROGRAM. Any node that's still
running when the script ends is killed.
"""
import atexit
import hashlib
import os
import shutil
import socket
import ssl
import subprocess
import time
from concurrent.futures import ThreadPoolExecutor
from pathlib import Path

LARGEST_PIECE = 16 << 20


def digest(data):
    return hashlib.sha256(data).hexdigest()


def expect(got, wanted):
    assert got == wanted, f"got {got!r:.200}, wanted {wanted!r:.200}"


def timed(label, work):
    began = time.monotonic()
    result = work()
    print(f"{label}: {time.monotonic() - began:.3f} s", flush=True)
    return result


def token_of(member):
    return f"secret-token-of-{member}"


def write_tokens(partners):
    """Every node of a script has this file."""
    lines = [f"owner 1 {token_of('owner')}"] + [f"{name} 0 {token_of(name)}" for name in partners]
    Path("tokens").write_text("\n".join(lines) + "\n")


class Node:
    """Its data folder, log and certificate are named after it. `timeout` is for each reply."""

    def __init__(self, name="data", home="rosario", timeout=60):
        self.name, self.home, self.timeout = name, home, timeout
        self.process = None
        atexit.register(self.kill)

    def make_certificate(self):
        subprocess.run(
            f"openssl req -x509 -newkey rsa:2048 -nodes -keyout {self.name}.key"
            f" -out {self.name}.pem -days 1 -subj /CN={self.name}".split(),
            check=True, capture_output=True)
        self.fingerprint = digest(ssl.PEM_cert_to_DER_cert(Path(f"{self.name}.pem").read_text()))

    def launch(self, tls=False, **settings):
        """Runs the program, and doesn't wait for it to listen."""
        self.kill()
        self.uses_tls = tls
        if tls:
            settings.update(TLS_CERT=f"{self.name}.pem", TLS_KEY=f"{self.name}.key")
        else:
            settings.update(PLAINTEXT="1")
        with open(f"{self.name}.log", "a") as log:
            self.process = subprocess.Popen(
                [os.environ["PROGRAM"], "--listen", "127.0.0.1:0", "--home", self.home,
                 "--tokens", "tokens", "--data", self.name],
                env={**os.environ, **settings}, stdout=subprocess.PIPE, stderr=log)
        return self

    def start(self, tls=False, **settings):
        """Starts it, after killing it if it's running."""
        first_line = self.launch(tls, **settings).process.stdout.readline()
        assert first_line.startswith(b"listening"), f"the node didn't start: {self.log()}"
        self.port = int(first_line.rpartition(b":")[2])
        return self

    def kill(self):
        if self.process:
            self.process.kill()
            self.process.wait()

    def exit_code(self):
        return self.process.wait(20)

    def shut_down(self):
        self.process.terminate()
        expect(self.exit_code(), 0)

    def lose_disk(self):
        self.kill()
        shutil.rmtree(self.name)

    def log(self):
        return Path(f"{self.name}.log").read_text()

    def sign_in(self, member="owner", address="127.0.0.1"):
        client = Client(self, address)
        role = "owner" if member == "owner" else f"partner {member}"
        expect(client.ask(f"HELLO {token_of(member)}"), f"OK {role}")
        return client

    def upload_all(self, member, command, pieces):
        """Sends them on three connections, which is as many transfers as a member gets."""
        def upload_share(first):
            client = self.sign_in(member)
            for piece in pieces[first::3]:
                expect(client.upload(command, piece), "OK")

        with ThreadPoolExecutor(3) as pool:
            list(pool.map(upload_share, range(3)))


class Client:
    """One connection to a node, from that address. It checks that no reply has a token in it."""

    def __init__(self, node, address="127.0.0.1"):
        self.socket = socket.create_connection(("127.0.0.1", node.port), node.timeout, (address, 0))
        if node.uses_tls:
            context = ssl.create_default_context(cafile=f"{node.name}.pem")
            context.check_hostname = False
            self.socket = context.wrap_socket(self.socket)
        self.input = self.socket.makefile("rb")

    def send(self, request, body=b""):
        self.socket.sendall(request.encode() + b"\n" + body)

    def read_line(self):
        line = self.input.readline().decode().rstrip("\n")
        assert token_of("") not in line, line
        return line

    def ask(self, request, body=b""):
        """Returns the whole reply, without its last line break."""
        self.send(request, body)
        first = self.read_line()
        count = int(first.partition("lines=")[2] or 0)
        return "\n".join([first] + [self.read_line() for _ in range(count)])

    def do(self, request, start="OK"):
        """Like `ask`, for a reply that has to start that way."""
        reply = self.ask(request)
        assert reply.startswith(start), (request, reply)
        return reply

    def upload(self, command, piece):
        return self.ask(f"{command} {digest(piece)} {len(piece)}", piece)

    def download(self, request):
        return self.input.read(int(self.do(request).removeprefix("OK ")))

    def tasks(self):
        """Polls, and returns the words of each task."""
        return [line.split() for line in self.do("POLL").splitlines()[1:]]

    def answer(self, task, piece):
        _, piece_id, nonce, offset, length = task
        spot = piece[int(offset):][:int(length)]
        return self.ask(f"ANSWER {piece_id} {nonce} {digest(nonce.encode() + spot)}")

    def do_tasks(self):
        """Collects and answers as an honest partner who had no pieces before."""
        held = {}
        while tasks := self.tasks():
            for task in tasks:
                kind, piece_id, detail, *_ = task
                if kind == "collect":
                    held[piece_id] = piece = self.download(f"COLLECT {piece_id}")
                    expect((digest(piece), len(piece)), (piece_id, int(detail)))
                else:
                    expect(self.answer(task, held[piece_id]), "OK passed")
