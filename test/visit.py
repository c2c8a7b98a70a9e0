#!/usr/bin/env python3
"""Visits the built server over real sockets. PROGRAM is its path, and PORT is a free port."""
import os
import socket
import subprocess

PORT = int(os.environ["PORT"])


class Guest:
    def __init__(self, name):
        self.socket = socket.create_connection(("127.0.0.1", PORT), timeout=60)
        self.lines = self.socket.makefile(encoding="utf-8")
        self.reply()
        assert self.ask(name).startswith("Welcome")

    def reply(self):
        """Returns the next reply, without the news."""
        lines = []
        while (line := self.lines.readline()) != "\n":
            assert line, f"the server hung up after {lines}"
            if not line.startswith("* "):
                lines.append(line)
        return "".join(lines)

    def ask(self, line):
        self.socket.sendall(f"{line}\n".encode())
        return self.reply()


def short_stay():
    ann = Guest("Ann")
    assert ann.ask("who").startswith("Ann")
    assert ann.ask("quit") == "Do come round again.\n"


server = subprocess.Popen(
    [os.environ["PROGRAM"], "--listen", f"127.0.0.1:{PORT}"], stdout=subprocess.PIPE
)
try:
    assert server.stdout.readline().startswith(b"listening")
    short_stay()
    server.terminate()
    assert server.wait(10) == 0
finally:
    server.kill()
