#!/usr/bin/env python3
"""Fills the built server to its limits, and has 50 pullers empty the queue at the same time.

The test runner sets PROGRAM and PORT. Only FULL_CARS of the cars get every part, and the rest get
the one that's most in demand. slow/full_yard.sh fills them all.
"""
import os
import socket
import subprocess
import time
from concurrent.futures import ThreadPoolExecutor

CARS, KINDS, DONORS, ORDERS = 10_000, 200, 100, 5_000  # the server's limits
MODELS, PULLERS = 500, 50
PORT = int(os.environ["PORT"])
FULL_CARS = int(os.environ.get("FULL_CARS", 1_000))

slowest = {}
server = None


class Client:
    def __init__(self, name):
        self.file = socket.create_connection(("127.0.0.1", PORT), timeout=120).makefile("rw")
        self.expect(f"AUTH token-for-tests-{name}")

    def ask(self, request):
        start = time.monotonic()
        self.file.write(request + "\n")
        self.file.flush()
        reply = self.file.readline().strip()
        command = request.split()[0]
        slowest[command] = max(slowest.get(command, 0), time.monotonic() - start)
        return reply

    def expect(self, request, expected="OK"):
        reply = self.ask(request)
        assert reply == expected, f"{request[:60]} gave {reply!r}"

    def listing(self, request):
        status, count = self.ask(request).split()
        assert status == "OK", f"{request} gave {count}"
        return [self.file.readline().split() for _ in range(int(count))]


def kind(number):
    return f"kind-{number:035}"  # the longest that a name can be


def fill(office):
    all_kinds = " ".join(map(kind, range(KINDS)))
    for car in range(CARS):
        office.expect(f"CAR c{car} m{car % MODELS} row")
        office.expect(f"PARTS c{car} {all_kinds if car < FULL_CARS else kind(0)}")
    office.expect("CAR extra m0 row", "ERR too_many_cars")

    for model in range(10):
        for donor in range(model + 1, model + 1 + DONORS):
            office.expect(f"FITS {kind(0)} m{donor} m{model}")

    # A fifth of the orders compete for one kind of part, and no car fits the last.
    for order in range(ORDERS - 1):
        wanted = 0 if order % 5 == 0 else order // 25
        office.expect(f"ORDER o{order} {kind(wanted)} m{order % MODELS}")
    office.expect(f"ORDER o{ORDERS - 1} {kind(0)} rare")
    office.expect(f"ORDER extra {kind(0)} m0", "ERR too_many_orders")


def clear_with_spares(office, car):
    office.expect(f"SCHEDULE {car} 2020-01-01")
    assert any("queued" in line for line in office.listing(f"SHOW {car}"))
    unfilled = office.listing("UNFILLED")
    office.expect(f"CLEAR {car}")
    assert office.listing("UNFILLED") == unfilled


def work(name):
    handheld, reports = Client(name), []
    while tickets := handheld.listing("FETCH"):
        for car, _, _, part, order in tickets:
            outcome = ["MISSING", "DAMAGED", "PULLED", "PULLED", "PULLED"][len(reports) % 5]
            handheld.expect(f"{outcome} {car} {part}")
            reports.append((car, part, order, outcome))
    return reports


def empty_the_queue(office, names):
    with ThreadPoolExecutor(len(names)) as pool:
        reports = [report for batch in pool.map(work, names) for report in batch]

    parts = {(car, part) for car, part, _, _ in reports}
    assert len(parts) == len(reports), "a part was offered twice"
    filled = [order for _, _, order, outcome in reports if outcome == "PULLED"]
    unfilled = [order for order, _, _ in office.listing("UNFILLED")]
    assert sorted(filled + unfilled) == sorted(f"o{order}" for order in range(ORDERS))
    return [(car, part, order) for car, part, order, outcome in reports if outcome == "PULLED"]


def reject_at_the_limit(office, pulled):
    """Reopens all the filled orders but one, and a new order takes the room that's left."""
    for car, part, _ in pulled[1:]:
        office.expect(f"REJECT {car} {part}")
    office.expect(f"ORDER last {kind(0)} m0")

    car, part, order = pulled[0]
    office.expect(f"REJECT {car} {part}", "ERR too_many_orders")
    office.expect(f"STATUS {order}", f"OK filled {car}")
    office.expect("CANCEL last")
    office.expect(f"REJECT {car} {part}")
    assert office.ask(f"STATUS {order}").split()[1] in ("queued", "unfilled")


def orders_only(office, names):
    fill(office)
    clear_with_spares(office, "c2")
    office.expect("CAR c1 rare row")
    office.expect("SCHEDULE c1 2020-01-01")
    office.expect("CLEAR c1", "ERR open_tickets")
    pulled = empty_the_queue(office, names)
    office.expect("CLEAR c1")
    office.expect("CAR extra m0 row")
    reject_at_the_limit(office, pulled)


def server_seconds():
    """The processor time that the server has used."""
    with open(f"/proc/{server.pid}/stat") as stat:
        user, system = stat.read().rsplit(")", 1)[1].split()[11:13]
    return (int(user) + int(system)) / os.sysconf("SC_CLK_TCK")


def run_on_server(scenario):
    global server
    names = [f"puller-{number}" for number in range(PULLERS)]
    os.environ["OFFICE_TOKENS"] = "office:token-for-tests-office"
    os.environ["PULLER_TOKENS"] = ",".join(f"{name}:token-for-tests-{name}" for name in names)
    command = [os.environ["PROGRAM"], "--listen", f"127.0.0.1:{PORT}"]
    with subprocess.Popen(command, stdout=subprocess.PIPE) as server:
        try:
            assert server.stdout.readline(), "the server didn't start"
            office = Client("office")
            scenario(office, names)
        finally:
            server.terminate()

    print("slowest:", ", ".join(f"{word} {seconds * 1000:.0f} ms" for word, seconds in slowest.items()))


if __name__ == "__main__":
    run_on_server(orders_only)
