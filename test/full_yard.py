"""The yard that load.py and load_jobs.py share, which is at the server's limits.

Only FULL_CARS of the cars get every part, and the rest get the one that's most in demand.
slow/full_yard.sh fills them all.
"""
import os

CARS, KINDS, DONORS, ORDERS = 10_000, 200, 100, 5_000  # the server's limits
MODELS = 500
FULL_CARS = int(os.environ.get("FULL_CARS", 1_000))


def kind(number):
    return f"kind-{number:035}"  # the longest that a name can be


def fill(office):
    all_kinds = " ".join(map(kind, range(KINDS)))
    for car in range(CARS):
        office.expect(f"CAR c{car} m{car % MODELS} row")
        office.expect(f"PARTS c{car} {all_kinds if car < FULL_CARS else kind(0)}")
    office.expect("CAR extra m0 row", "ERR too_many_cars")

    for model in range(10):
        for donor in range(model + 1, model + 1 + DONORS):
            office.expect(f"FITS {kind(0)} m{donor} m{model}")

    # A fifth of the orders compete for one kind of part, and no car fits the last.
    for order in range(ORDERS - 1):
        wanted = 0 if order % 5 == 0 else order // 25
        office.expect(f"ORDER o{order} {kind(wanted)} m{order % MODELS}")
    office.expect(f"ORDER o{ORDERS - 1} {kind(0)} rare")
    office.expect(f"ORDER extra {kind(0)} m0", "ERR too_many_orders")
