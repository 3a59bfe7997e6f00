"""Starts the built server and talks to it, for the scripts."""
import os
import socket
import subprocess
import tempfile
from contextlib import contextmanager

PORT = int(os.environ["PORT"])
MAX_ROWS = 10_000
MAX_WELLS = 10_000


class Client:
    def __init__(self):
        self.socket = socket.create_connection(("127.0.0.1", PORT), timeout=60)
        self.replies = self.socket.makefile()

    def read(self):
        line = self.replies.readline()
        assert line, "the server closed the connection"
        return line.rstrip()

    def ask(self, *lines):
        self.socket.sendall(("\n".join(lines) + "\n").encode())
        return self.read()

    def add(self, header, rows):
        reply = self.ask(f"ADD {header}", *rows, "END")
        assert reply.startswith("OK "), reply
        return reply[3:]

    def listing(self, request):
        return [self.read() for _ in range(int(self.ask(request)[3:]))]

    def lines(self, request):
        """Returns the lines of a check's reply, without what it reused."""
        lines = [self.ask(request)]
        assert lines[0].startswith("CHECKING "), lines
        while not lines[-1].startswith("VERDICT "):
            lines.append(self.read().partition(" reused=")[0])
        return lines

    def check(self, handle, margin, reach):
        """Returns the fields of each approach, and the verdict's line."""
        assert self.ask(f"CHECK {handle} {margin} {reach}").startswith("CHECKING ")
        approaches = []
        while (line := self.read()).startswith("APPROACH "):
            approaches.append(dict(word.split("=") for word in line.split()[3:]))
        return approaches, line

    def separation(self, handle, numbers):
        """Returns the fields of each factor, with those of its stretches, and the verdict's line."""
        assert self.ask(f"SEPARATION {handle} {numbers}").startswith("CHECKING ")
        factors = []
        while not (line := self.read()).startswith("VERDICT "):
            keyword, name, *words = line.split()
            fields = dict(word.split("=") for word in words if "=" in word)
            if keyword == "FACTOR":
                factors.append(fields | {"name": name, "stretches": []})
            else:
                assert (keyword, name) == ("STRETCH", factors[-1]["name"]), line
                factors[-1]["stretches"].append(fields)
        return factors, line


class Server:
    def __init__(self, data):
        self.command = [os.environ["PROGRAM"], "--listen", f"127.0.0.1:{PORT}", "--data", data]

    def start(self, **settings):
        environment = os.environ | settings
        self.process = subprocess.Popen(self.command, stdout=subprocess.PIPE, env=environment)
        assert self.process.stdout.readline().startswith(b"listening")

    def stop(self):
        self.process.terminate()
        assert self.process.wait(10) == 0

    def kill(self):
        self.process.kill()
        self.process.wait()


@contextmanager
def new_server(**settings):
    with tempfile.TemporaryDirectory(dir=".") as data:
        server = Server(data)
        try:
            server.start(**settings)
            yield server
            server.stop()
        finally:
            server.kill()
