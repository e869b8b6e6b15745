#!/usr/bin/env python3
"""Pipes lists into the built server. A simulated client can't shut just its sending side."""
import socket

from load import PORT, run_on_server

SIGN_IN = b"AUTH token-for-tests-office\n"


def pipe(data):
    """Sends all of the input and ends it. Returns the replies, once the server has hung up."""
    with socket.create_connection(("127.0.0.1", PORT), timeout=60) as connection:
        connection.sendall(data)
        connection.shutdown(socket.SHUT_WR)
        return connection.makefile().read().splitlines()


def expect_replies(lines, expected):
    replies = pipe(SIGN_IN + lines)
    assert replies == ["OK"] + expected, f"{lines} gave {replies[1:]}"


def last_line_is_cut_off(office):
    first = b"ORDER o1 ecu civic\n"
    expect_replies(first + b"ORDER o2 engine civic", ["OK", "ERR unfinished_line"])
    office.expect("STATUS o2", "ERR no_such_order")
    expect_replies(first, ["OK"])
    expect_replies(first + b"  ", ["OK"])
    assert pipe(SIGN_IN.strip()) == [], "a stranger was answered"


def piped_lists(office, _names):
    last_line_is_cut_off(office)


if __name__ == "__main__":
    run_on_server(piped_lists)
