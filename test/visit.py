#!/usr/bin/env python3
"""Visits the built server over real sockets. PROGRAM is its path, and PORT is a free port."""
import os
import random
import socket
import subprocess
import time
from concurrent.futures import ThreadPoolExecutor, wait
from contextlib import contextmanager
from itertools import cycle

PORT = int(os.environ["PORT"])
CAPACITY = 500


class Guest:
    def __init__(self, name):
        self.socket = socket.create_connection(("127.0.0.1", PORT), timeout=60)
        self.lines = self.socket.makefile(encoding="utf-8")
        self.reply()
        assert self.ask(name).startswith("Welcome")

    def reply(self):
        """Returns the next reply, without the news."""
        lines = []
        while (line := self.lines.readline()) != "\n":
            assert line, f"the server hung up after {lines}"
            if not line.startswith("* "):
                lines.append(line)
        return "".join(lines)

    def ask(self, line):
        self.socket.sendall(f"{line}\n".encode())
        return self.reply()

    def hang_up(self):
        self.lines.close()
        self.socket.close()


def short_stay():
    ann = Guest("Ann")
    assert ann.ask("who").startswith("Ann")
    assert ann.ask("quit") == "Do come round again.\n"
    ann.hang_up()


def mill_about(guest, seed):
    """Sends the longest lines that the server takes."""
    rng = random.Random(seed)
    for _ in range(3):
        guest.ask("take")
        guest.ask(f"swap {rng.choice('ew')}".ljust(256))
        guest.ask("n" * rng.randrange(1, 6))
        guest.ask("p " + "ew" * 127)
        guest.ask("ew" * 128)
        guest.ask("".join(rng.choices("nesw", k=256)))
    assert guest.ask("say " + "x" * 252) == f"You say: {'x' * 252}\n"
    assert "by motor" in guest.ask("doors")
    assert len(guest.ask("jobs").splitlines()) == 5

    everyone = [line.split() for line in guest.ask("who").splitlines()]
    squares = [words[3] for words in everyone if words[2] == "at"]
    assert len(everyone) == CAPACITY and len(set(squares)) == len(squares)

    guest.ask("give up")
    assert "You're in the lobby." in guest.ask("look")


def crowd(size):
    digits_as_letters = str.maketrans("0123456789", "abcdefghij")
    return [Guest(f"{n:016}".translate(digits_as_letters)) for n in range(size)]


def flood_of_talk():
    ann, bo, talkers = Guest("Ann"), Guest("Bo"), crowd(100)
    time.sleep(5)  # Everyone saves up a whole burst.
    with ThreadPoolExecutor(len(talkers) + 2) as pool:
        heard, *others = [pool.submit(guest.lines.readlines) for guest in [ann, bo] + talkers]
        for talker in talkers:
            talker.socket.sendall(f"say {'x' * 200}\n".encode() * 50 + b"quit\n")
        bo.socket.sendall(b"take\ngive up\n" * 20 + b"quit\n")
        assert all("Do come round again.\n" in other.result() for other in others)
        ann.socket.sendall(b"quit\n")

    posted = [line.split(":")[0] for line in heard.result() if "New on the board!" in line]
    assert posted == [f"* New on the board! Job {n}" for n in range(6, 26)], posted
    assert "* You missed some news.\n" not in heard.result()
    for guest in [ann, bo] + talkers:
        guest.hang_up()


def full_house():
    guests = crowd(CAPACITY)
    with socket.create_connection(("127.0.0.1", PORT), timeout=60) as latecomer:
        assert latecomer.makefile().readline() == "No vacancies. Please try later.\n"

    started = time.monotonic()
    with ThreadPoolExecutor(CAPACITY) as pool:
        list(pool.map(mill_about, guests, range(CAPACITY)))
    print(f"{CAPACITY} guests milled about in {time.monotonic() - started:.1f} s")
    for guest in guests:
        guest.hang_up()


def calls_to_a_full_house():
    """Needs a fresh server, since Ann sets off before the motors first turn."""
    ann = Guest("Ann")
    ann.ask("take grand")
    assert "You call for a shove." in ann.ask("enneweenwnee")
    guests = crowd(CAPACITY - 1)
    for _ in range(50):
        assert "You call for a shove." in ann.ask("e" * 256)
    for guest in guests:
        guest.socket.sendall(b"quit\n")
        assert guest.lines.read().count("* Ann offers $") == 50
    for guest in [ann] + guests:
        guest.hang_up()


def swaps_in_a_full_house():
    """Needs a fresh server, so that Bo's suitcase comes in next to Ann."""
    ann, bo, guests = Guest("Ann"), Guest("Bo"), crowd(CAPACITY - 2)
    ann.ask("take")
    bo.ask("take")
    for side in "we" * 25:
        assert "You change places with Bo's suitcase." in ann.ask(f"swap {side}".ljust(256))
    for guest in [bo] + guests:
        guest.socket.sendall(b"quit\n")
        assert guest.lines.read().count("* Ann changes places") == (50 if guest is bo else 0)
    for guest in [ann, bo] + guests:
        guest.hang_up()


def round_and_round():
    """Needs a fresh server, since both set off before the motors first turn."""
    ann, bo = Guest("Ann"), Guest("Bo")
    ann.ask("take")
    bo.ask("take")
    ann.ask("neeseeneenssenn")
    bo.ask("neeeneeeene")
    assert bo.ask("eswn" * 64).count("Door m5:n6 turns clockwise.") == 256
    ann.socket.sendall(b"quit\n")
    assert [line for line in ann.lines if line.startswith("* ")] == [
        "* Bo's push carries you to n6.\n",
        "* Bo's push carries your suitcase to m6.\n",
    ]
    for guest in [ann, bo]:
        guest.hang_up()


@contextmanager
def fresh_server(stderr=None):
    command = [os.environ["PROGRAM"], "--listen", f"127.0.0.1:{PORT}"]
    server = subprocess.Popen(command, stdout=subprocess.PIPE, stderr=stderr)
    try:
        assert server.stdout.readline().startswith(b"listening")
        yield server
    finally:
        server.kill()


def on_a_fresh_server(*visits):
    with fresh_server() as server:
        for visit in visits:
            visit()
        server.terminate()
        assert server.wait(10) == 0


def closing_time_in_a_full_house():
    """Some guests are idle, some have lines waiting, and some are partway through one."""
    typed = [b"", b"unwedge\n" * 100, b"unwedge\n" * 4000, b"unwe", b"x" * 300]
    with fresh_server(subprocess.PIPE) as server, ThreadPoolExecutor(CAPACITY) as pool:
        guests = crowd(CAPACITY)
        heard = [pool.submit(guest.lines.read) for guest in guests]
        for guest, lines in zip(guests, cycle(typed)):
            guest.socket.sendall(lines)
        time.sleep(0.5)
        started = time.monotonic()
        server.terminate()
        wait(heard)
        assert time.monotonic() - started < 1
        assert server.wait(10) == 0 and b"ran out" not in server.stderr.read()

    for guest, everything in zip(guests, heard):
        *replies, last = everything.result().split("\n\n")
        assert set(replies) <= {"You're in the lobby. Type 'jobs', or 'take' one."}
        assert last == "The hotel is closing. Goodbye.\n"
        guest.hang_up()


on_a_fresh_server(short_stay, flood_of_talk, full_house)
on_a_fresh_server(calls_to_a_full_house)
on_a_fresh_server(swaps_in_a_full_house)
on_a_fresh_server(round_and_round)
closing_time_in_a_full_house()
