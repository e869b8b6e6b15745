"""Runs the built server for the scripts in this folder. The test runner sets PROGRAM and PORT."""
import os
import socket
import subprocess
import time

PULLER_NAMES = [f"puller-{number}" for number in range(50)]


class Server:
    """It runs for the length of a `with` block, and then prints each command's slowest reply."""

    def __init__(self):
        self.address = ("127.0.0.1", int(os.environ["PORT"]))
        self.slowest = {}

    def __enter__(self):
        tokens = {
            "OFFICE_TOKENS": "office:token-for-tests-office",
            "PULLER_TOKENS": ",".join(f"{name}:token-for-tests-{name}" for name in PULLER_NAMES),
        }
        command = [os.environ["PROGRAM"], "--listen", "{}:{}".format(*self.address)]
        self.process = subprocess.Popen(command, stdout=subprocess.PIPE, env=os.environ | tokens)
        assert self.process.stdout.readline(), "the server didn't start"
        return self

    def __exit__(self, *_failure):
        self.process.terminate()
        self.process.communicate()
        times = [f"{word} {seconds * 1000:.0f} ms" for word, seconds in self.slowest.items()]
        print("slowest:", ", ".join(times))

    def sign_in(self, name):
        return Client(self, name)

    def processor_seconds(self):
        with open(f"/proc/{self.process.pid}/stat") as stat:
            user, system = stat.read().rsplit(")", 1)[1].split()[11:13]
        return (int(user) + int(system)) / os.sysconf("SC_CLK_TCK")


class Client:
    def __init__(self, server, name):
        self.slowest = server.slowest
        self.file = socket.create_connection(server.address, timeout=120).makefile("rw")
        self.expect(f"AUTH token-for-tests-{name}")

    def ask(self, request):
        start = time.monotonic()
        self.file.write(request + "\n")
        self.file.flush()
        reply = self.file.readline().strip()
        command = request.split()[0]
        self.slowest[command] = max(self.slowest.get(command, 0), time.monotonic() - start)
        return reply

    def expect(self, request, expected="OK"):
        reply = self.ask(request)
        assert reply == expected, f"{request[:60]} gave {reply!r}"

    def listing(self, request):
        status, count = self.ask(request).split()
        assert status == "OK", f"{request} gave {count}"
        return [self.file.readline().split() for _ in range(int(count))]
