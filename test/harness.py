"""What the scripts in test/ and slow/ share: starting the built server, and talking to it."""
import contextlib
import os
import re
import shutil
import socket
import subprocess
import time

PORT = int(os.environ["PORT"])
MAX_PARTS, MAX_STEPS = 20_000, 1_000
TECHNICIANS = [f"tech{n}" for n in range(20)]
TOKENS = {name: f"a-token-for-testing-{name}" for name in TECHNICIANS}


@contextlib.contextmanager
def running_server(tokens=TOKENS):
    """Runs the server on the folder data, and kills it afterward."""
    pairs = ",".join(f"{name}:{token}" for name, token in tokens.items())
    server = subprocess.Popen(
        [os.environ["PROGRAM"], "--listen", f"127.0.0.1:{PORT}", "--data", "data"],
        env={**os.environ, "TECHNICIANS": pairs},
        stdout=subprocess.PIPE,
    )
    try:
        assert server.stdout.readline().startswith(b"listening"), "the server didn't start"
        yield server
    finally:
        server.kill()
        server.wait()


@contextlib.contextmanager
def fresh_server():
    """Like `running_server`, but removes the data afterward, so that the next one starts empty."""
    try:
        with running_server() as server:
            yield server
    finally:
        shutil.rmtree("data")


def report(seconds, what):
    print(f"{seconds:6.2f} s  {what}", flush=True)


def confirmation_in(check):
    """The command that a reply to `check` ends with."""
    return check[-1].removeprefix("OK to go ahead: ")


class Console:
    def __init__(self, technician, tokens=TOKENS):
        self.stream = socket.create_connection(("127.0.0.1", PORT), timeout=120).makefile("rw")
        self.read()
        self.ok(f"login {tokens[technician]}")

    def write(self, line):
        self.stream.write(line + "\n")
        self.stream.flush()

    def read(self):
        lines = [self.stream.readline()]
        while lines[-1].startswith(" "):
            lines.append(self.stream.readline())
        return [line.rstrip("\n") for line in lines]

    def send(self, line):
        self.write(line)
        return self.read()

    def ok(self, *lines):
        for line in lines:
            reply = self.send(line)
            assert reply[-1].startswith("OK"), (line[:80], reply[-1][:200])
        return reply

    def confirm(self):
        """Confirms the draft with whichever names it needs."""
        return self.ok(confirmation_in(self.ok("check")))

    def clocked(self, line, refusals=()):
        """Returns the seconds that a line took, and its reply, which is OK or one of the refusals."""
        began = time.monotonic()
        reply = self.send(line)
        seconds = time.monotonic() - began
        assert reply[-1].startswith(("OK", *refusals)), (line[:80], reply[-1][:200])
        return seconds, reply

    def timed(self, line):
        seconds, reply = self.clocked(line)
        report(seconds, line[:40])
        return reply

    def time_slowest(self, title, script, refusals):
        """Runs a script that ends with `check`, and confirms. Returns the slowest line's seconds."""
        times = []
        for line in re.split(r"[;\n]\s*", script.strip()):
            seconds, reply = self.clocked(line, refusals)
            times.append((seconds, line))
        times.append((self.clocked(confirmation_in(reply), refusals)[0], "confirm"))
        seconds, line = max(times)
        report(seconds, f"{title}: {line}")
        return seconds


# These give the lines that add the nth part of a crowd behind the splitter s0, counting from 1.


def splitters(n):
    return [f"add splitter s{n} 1:64", f"join s{n // 64}/{n % 64 + 1} s{n}/in"]


def homes(n):
    if n <= MAX_PARTS // 64:
        return splitters(n)
    return [f"add home h{n} 1", f"join s{n // 64}/{n % 64 + 1} h{n}"]
