"""Starts the built server and talks to it, for the scripts."""
import os
import socket
import subprocess
import tempfile
from contextlib import contextmanager
from dataclasses import dataclass, replace

PORT = int(os.environ["PORT"])
MAX_ROWS = 10_000
MAX_WELLS = 10_000


@dataclass
class Report:
    """The reply to a CHECK or a SEPARATION. An approach is a dict of its line's fields."""
    heading: str
    approaches: list
    verdict: str

    def without_reuse(self):
        return replace(self, approaches=[fields | {"reused": None} for fields in self.approaches])


def fields_of(words):
    return dict(word.split("=") for word in words)


class Client:
    def __init__(self):
        self.socket = socket.create_connection(("127.0.0.1", PORT), timeout=60)
        self.replies = self.socket.makefile()

    def read(self):
        line = self.replies.readline()
        assert line, "the server closed the connection"
        return line.rstrip()

    def ask(self, *lines):
        self.socket.sendall(("\n".join(lines) + "\n").encode())
        return self.read()

    def add(self, header, rows):
        reply = self.ask(f"ADD {header}", *rows, "END")
        assert reply.startswith("OK "), reply
        return reply[3:]

    def listing(self, request):
        return [self.read() for _ in range(int(self.ask(request)[3:]))]

    def report(self, request):
        heading = self.ask(request)
        assert heading.startswith("CHECKING "), heading
        keywords = ["APPROACH"] if request.startswith("CHECK ") else ["FACTOR", "STRETCH"]
        approaches = []
        while not (line := self.read()).startswith("VERDICT "):
            keyword, name, *words = line.split()
            assert keyword in keywords, line
            if keyword == "STRETCH":
                assert name == approaches[-1]["name"], line
                approaches[-1]["stretches"].append(fields_of(words))
            else:
                approach = {"name": name, "standing": words[0], "stretches": []}
                approaches.append(approach | fields_of(words[1:]))
        return Report(heading, approaches, line)

    def check(self, handle, numbers):
        return self.report(f"CHECK {handle} {numbers}")

    def separation(self, handle, numbers):
        return self.report(f"SEPARATION {handle} {numbers}")


class Server:
    def __init__(self, data):
        self.command = [os.environ["PROGRAM"], "--listen", f"127.0.0.1:{PORT}", "--data", data]

    def start(self, **settings):
        environment = os.environ | settings
        self.process = subprocess.Popen(self.command, stdout=subprocess.PIPE, env=environment)
        assert self.process.stdout.readline().startswith(b"listening")

    def fail_to_start(self, **settings):
        """Returns what the server logged before it exited with 1."""
        environment = os.environ | settings
        run = subprocess.run(self.command, env=environment, capture_output=True, timeout=30)
        assert run.returncode == 1 and run.stdout == b"", run
        return run.stderr.decode()

    def stop(self):
        self.process.terminate()
        assert self.process.wait(10) == 0

    def kill(self):
        self.process.kill()
        self.process.wait()


@contextmanager
def new_server(**settings):
    with tempfile.TemporaryDirectory(dir=".") as data:
        server = Server(data)
        try:
            server.start(**settings)
            yield server
            server.stop()
        finally:
            server.kill()
