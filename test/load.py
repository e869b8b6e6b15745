#!/usr/bin/env python3
"""Fills the built server to its limits, and has 50 pullers empty the queue at the same time."""
from concurrent.futures import ThreadPoolExecutor

from full_yard import ORDERS, fill, kind
from harness import PULLER_NAMES, Server


def clear_with_spares(office, car):
    office.expect(f"SCHEDULE {car} 2020-01-01")
    assert any("queued" in line for line in office.listing(f"SHOW {car}"))
    unfilled = office.listing("UNFILLED")
    office.expect(f"CLEAR {car}")
    assert office.listing("UNFILLED") == unfilled


def work(server, name):
    handheld, reports = server.sign_in(name), []
    while tickets := handheld.listing("FETCH"):
        for car, _, _, part, order in tickets:
            outcome = ["MISSING", "DAMAGED", "PULLED", "PULLED", "PULLED"][len(reports) % 5]
            handheld.expect(f"{outcome} {car} {part}")
            reports.append((car, part, order, outcome))
    return reports


def empty_the_queue(server, office):
    with ThreadPoolExecutor(len(PULLER_NAMES)) as pool:
        batches = pool.map(lambda name: work(server, name), PULLER_NAMES)
        reports = [report for batch in batches for report in batch]

    parts = {(car, part) for car, part, _, _ in reports}
    assert len(parts) == len(reports), "a part was offered twice"
    filled = [order for _, _, order, outcome in reports if outcome == "PULLED"]
    unfilled = [order for order, _, _ in office.listing("UNFILLED")]
    assert sorted(filled + unfilled) == sorted(f"o{order}" for order in range(ORDERS))
    return [(car, part, order) for car, part, order, outcome in reports if outcome == "PULLED"]


def reject_at_the_limit(office, pulled):
    """Reopens all the filled orders but one, and a new order takes the room that's left."""
    for car, part, _ in pulled[1:]:
        office.expect(f"REJECT {car} {part}")
    office.expect(f"ORDER last {kind(0)} m0")

    car, part, order = pulled[0]
    office.expect(f"REJECT {car} {part}", "ERR too_many_orders")
    office.expect(f"STATUS {order}", f"OK filled {car}")
    office.expect("CANCEL last")
    office.expect(f"REJECT {car} {part}")
    assert office.ask(f"STATUS {order}").split()[1] in ("queued", "unfilled")


def orders_only(server):
    office = server.sign_in("office")
    fill(office)
    clear_with_spares(office, "c2")
    office.expect("CAR c1 rare row")
    office.expect("SCHEDULE c1 2020-01-01")
    office.expect("CLEAR c1", "ERR open_tickets")
    pulled = empty_the_queue(server, office)
    office.expect("CLEAR c1")
    office.expect("CAR extra m0 row")
    reject_at_the_limit(office, pulled)


if __name__ == "__main__":
    with Server() as server:
        orders_only(server)
