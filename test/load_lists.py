#!/usr/bin/env python3
"""Times the office's lists in a yard of 9,000 cars, while orders and jobs wait.

It sends the first PERCENT of each timed list, and scales the time up. slow/full_yard.sh sends all,
and does so with no JOBS too.
"""
import os
import random
import time
from concurrent.futures import ThreadPoolExecutor
from datetime import date, timedelta

from harness import Server

CARS, KINDS, MODELS, ORDERS = 9_000, 200, 100, 5_000
JOBS = int(os.environ.get("JOBS", 200))
PERCENT = int(os.environ.get("PERCENT", 5))

rng = random.Random(1)


def some_kinds(count):
    return " ".join(f"k{kind}" for kind in rng.sample(range(KINDS), count))


def stock_list(cars):
    pairs = [(f"CAR c{car} m{car % MODELS} row", f"PARTS c{car} {some_kinds(80)}") for car in cars]
    return [line for pair in pairs for line in pair]


def interchange_list(step):
    rows = [(kind, model) for kind in range(KINDS) for model in range(MODELS)]
    return [f"FITS k{kind} m{(model + step) % MODELS} m{model}" for kind, model in rows]


def date_list():
    return [f"SCHEDULE c{car} {date(2027, 2, 1) + timedelta(rng.randrange(334))}" for car in range(CARS)]


def order_list(ids):
    return [f"ORDER o{id} {some_kinds(1)} m{rng.randrange(MODELS)}" for id in ids]


def job_list():
    return [f"JOB j{job} m{rng.randrange(MODELS)} {some_kinds(rng.randint(2, 10))}" for job in range(JOBS)]


def send(office, lines):
    for line in lines:
        office.expect(line)


def send_from_ten_desks(server, lines):
    """Their writes share the waits for the disk."""
    size = len(lines) // 10
    with ThreadPoolExecutor(10) as pool:
        list(pool.map(lambda desk: send(server.sign_in("office"), lines[desk * size :][:size]), range(10)))


def expect_quick(server, name, lines, limit):
    """The limit is on the server's processor time, which a busy machine or disk hardly changes."""
    office = server.sign_in("office")
    start = time.monotonic(), server.processor_seconds()
    send(office, lines[: len(lines) * PERCENT // 100])
    end = time.monotonic(), server.processor_seconds()
    seconds, work = [(now - then) * 100 / PERCENT for then, now in zip(start, end)]
    print(f"{name}: {seconds:.1f} s, with {work:.1f} s of work", flush=True)
    assert work <= limit, f"{name} would take {work:.0f} s of work, and not {limit} s"


def snapshot(office, waiting):
    statuses = [office.ask(f"STATUS {line.split()[1]}") for line in waiting]
    return statuses, [office.listing(f"SHOW c{car}") for car in range(CARS * PERCENT // 100)]


def expect_quick_repeats(server, lists, waiting):
    office = server.sign_in("office")
    before = snapshot(office, waiting)
    for name, lines in lists.items():
        expect_quick(server, f"{name}, again", lines, limit=30)
    assert snapshot(office, waiting) == before, "a repeated line moved a ticket"


def expect_quick_changes(server):
    expect_quick(server, "new cars", stock_list(range(CARS, CARS + 1_000)), limit=120)
    moved = [f"CAR c{car} m{car % MODELS} back-row" for car in range(CARS)]
    expect_quick(server, "new places", moved, limit=120)
    expect_quick(server, "new dates", date_list(), limit=120)
    expect_quick(server, "new interchange rows", interchange_list(2), limit=120)


def with_lists(server):
    office = server.sign_in("office")
    lists = {"stock": stock_list(range(CARS)), "interchange": interchange_list(1), "dates": date_list()}
    orders, jobs = order_list(range(ORDERS)), job_list()
    for lines in lists.values():
        send_from_ten_desks(server, lines)
    send(office, orders[:-1_000] + jobs)
    expect_quick(server, "new orders", orders[-1_000:], limit=30)
    send(office, orders[-1_000:])
    expect_quick_repeats(server, lists | {"orders": orders, "jobs": jobs}, orders + jobs)
    expect_quick_changes(server)


if __name__ == "__main__":
    with Server() as server:
        with_lists(server)
