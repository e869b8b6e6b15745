#!/usr/bin/env python3
"""Pipes lists into the built server. A simulated client can't shut just its sending side."""
import random
import socket
from codecs import BOM_UTF8
from itertools import count

from harness import Server

SIGN_IN = b"AUTH token-for-tests-office\n"


def pipe(server, data):
    """Sends all of the input and ends it. Returns the replies, once the server has hung up."""
    with socket.create_connection(server.address, timeout=60) as connection:
        connection.sendall(data)
        connection.shutdown(socket.SHUT_WR)
        return connection.makefile().read().splitlines()


def expect_replies(server, lines, expected):
    replies = pipe(server, SIGN_IN + lines)
    assert replies == ["OK"] + expected, f"{lines} gave {replies[1:]}"


def last_line_is_cut_off(server):
    office = server.sign_in("office")
    first = b"ORDER o1 ecu civic\n"
    expect_replies(server, first + b"ORDER o2 engine civic", ["OK", "ERR unfinished_line"])
    office.expect("STATUS o2", "ERR no_such_order")
    expect_replies(server, first, ["OK"])
    expect_replies(server, first + b"  ", ["OK"])
    assert pipe(server, SIGN_IN.strip()) == [], "a stranger was answered"


def untidy_list(rng, orders):
    """The orders, among blank lines, as some editor or spreadsheet might save them."""
    def line(words):
        start = rng.choice([b"", BOM_UTF8]) + rng.choice([b"", b" ", b"\t"])
        return start + words + rng.choice([b"", b" \t"]) + rng.choice([b"\n", b"\r\n"])

    lines = []
    for order in orders:
        lines += [line(b"") for _ in range(rng.randrange(3))]
        lines.append(line(f"ORDER {order} ecu civic".encode()))
    return b"".join(lines)


def lists_end_anywhere(server):
    """Each line that has a word gets one reply, and it's run exactly if that reply is OK."""
    office = server.sign_in("office")
    for seed in range(8):
        for size in count():
            orders = [f"{seed}-{size:03}-{number}" for number in range(3)]
            whole = untidy_list(random.Random(seed), orders)
            if size > len(whole):
                break

            *finished, rest = whole[:size].split(b"\n")
            placed = sum(b"ORDER" in line for line in finished)
            is_cut_off = bool(rest.removeprefix(BOM_UTF8).split())
            expect_replies(server, whole[:size], ["OK"] * placed + ["ERR unfinished_line"] * is_cut_off)
            for number, order in enumerate(orders):
                status = "OK unfilled" if number < placed else "ERR no_such_order"
                office.expect(f"STATUS {order}", status)


if __name__ == "__main__":
    with Server() as server:
        lists_end_anywhere(server)
        last_line_is_cut_off(server)
