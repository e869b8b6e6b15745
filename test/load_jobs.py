#!/usr/bin/env python3
"""Adds 200 jobs of 10 kinds to the full yard, and runs every command there."""
from concurrent.futures import ThreadPoolExecutor

from full_yard import fill, kind
from harness import PULLER_NAMES, Server

JOBS, JOB_SIZE = 200, 10  # the server's limits
PULLERS = 10


def kinds_for(job):
    """Each job wants the kind that's most in demand, and between them they want every other."""
    return [kind(0)] + [kind(1 + (job * 9 + n) % 199) for n in range(JOB_SIZE - 1)]


def expect_whole_jobs(office):
    """Returns the cars of the jobs that are queued."""
    queued = []
    for job in range(JOBS):
        _, status, *car = office.ask(f"STATUS j{job}").split()
        if status in ("queued", "filled"):
            parts = office.listing(f"SHOW {car[0]}")[1:]
            own = [part[0] for part in parts if part[1] in ("queued", "pulled") and part[2] == f"j{job}"]
            assert own == sorted(kinds_for(job)), f"j{job} isn't whole"
        if status == "queued":
            queued += car
    return queued


def work_one_car(server, number):
    """Every third puller finds the first part unusable, and hands back the rest."""
    handheld = server.sign_in(PULLER_NAMES[number])
    tickets = handheld.listing("FETCH")
    parts = [f"{car} {part}" for car, _, _, part, _ in tickets]
    if number % 3 == 0:
        handheld.expect(f"{['MISSING', 'DAMAGED'][number % 2]} {parts[0]}")
        handheld.expect("RETURN", "OK" if parts[1:] else "ERR no_tickets")
        return []

    for part in parts:
        handheld.expect(f"PULLED {part}")
    return [order for *_, order in tickets]


def reject_at_the_limit(office, job, room):
    """Rejects each of a filled job's parts, once new jobs have taken the room that there was."""
    for number in range(room):
        office.expect(f"JOB new{number} m{number} {' '.join(kinds_for(number))}")
    car = office.ask(f"STATUS {job}").split()[2]
    office.expect(f"REJECT {car} {kind(0)}", "ERR too_many_jobs")
    office.expect("CANCEL new0")
    for part in kinds_for(int(job[1:])):
        office.expect(f"STATUS {job}", f"OK {'filled' if part == kind(0) else 'short'} {car}")
        office.expect(f"REJECT {car} {part}")
    assert office.ask(f"STATUS {job}").startswith("OK queued")


def with_jobs(server):
    office = server.sign_in("office")

    # The oldest jobs are for the pullers. Nothing fits them at first, which keeps the loading quick.
    for job in range(PULLERS):
        office.expect(f"JOB j{job} vintage-{job} {' '.join(kinds_for(job))}")
    fill(office)
    server.slowest.clear()
    for job in range(PULLERS):
        for part in kinds_for(job):
            office.expect(f"FITS {part} m{job} vintage-{job}")
    for job in range(PULLERS, JOBS):
        office.expect(f"JOB j{job} m{job} {' '.join(kinds_for(job))}")
    office.expect(f"JOB extra m0 {' '.join(kinds_for(0))}", "ERR too_many_jobs")
    cars = expect_whole_jobs(office)
    assert len(cars) == JOBS

    for request in [
        "CANCEL o0",
        f"ORDER extra {kind(0)} m0",
        f"UNFIT {kind(0)} m1 m0",
        f"FITS {kind(0)} m1 m0",
        f"DROP {cars[50]} {kind(0)}",
        f"PARTS {cars[50]} {kind(0)}",
        f"CAR {cars[51]} rare row",
        f"SCHEDULE {cars[55]} 2020-01-01",
        f"CLEAR {cars[55]}",
    ]:
        office.expect(request)

    with ThreadPoolExecutor(PULLERS) as pool:
        batches = pool.map(lambda number: work_one_car(server, number), range(PULLERS))
        pulled = [order for batch in batches for order in batch]
    filled = {order for order in pulled if order.startswith("j")}
    assert filled
    for job in filled:
        assert office.ask(f"STATUS {job}").startswith("OK filled")

    assert server.sign_in(PULLER_NAMES[0]).listing("FETCH")
    office.expect(f"RECALL {PULLER_NAMES[0]}")
    office.expect("CANCEL j199")
    reject_at_the_limit(office, min(filled), room=len(filled) + 1)
    expect_whole_jobs(office)


if __name__ == "__main__":
    with Server() as server:
        with_jobs(server)
