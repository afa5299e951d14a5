#!/usr/bin/env python3
"""A line closes, and 40 trains are diverted at once through two copies of the server."""
import collections
import concurrent.futures
import time

from service import TODAY, later_at, running

TRAINS, DRIVERS = 40, 10

with running(0) as first, running(1) as second:
    first.lay_line(1)
    first.call("PUT", "/travel-times/S0/S1", {"minutes": 3})
    for number in range(DRIVERS):
        driver = f"D{number}"
        first.call("PUT", f"/drivers/{driver}", {"name": driver})
        for what in ["train_type/TGV", "section/X0"]:
            first.call("PUT", f"/drivers/{driver}/knowledge/{what}", {"assessed_on": str(TODAY.date())})

        # A trip takes 10 minutes, so each driver has enough for three.
        duty = {"starts_at": later_at(0), "ends_at": later_at(600), "minutes": 39}
        first.call("POST", "/duties", {"driver": driver, "station": "S0", **duty})

    def submit(train):
        return [first, second][train % 2].divert(f"T{train}", 1, 60 + 60 * (train % 5))

    began = time.monotonic()
    with concurrent.futures.ThreadPoolExecutor(TRAINS) as pool:
        diversions = list(pool.map(submit, range(TRAINS)))
    print(f"{TRAINS} diversions took {time.monotonic() - began:.1f} s")

    legs = [leg for diversion in diversions for leg in diversion["legs"]]
    assert len({(leg["driver"], leg["departs_at"]) for leg in legs}) == len(legs)
    trips = collections.Counter(leg["driver"] for leg in legs)
    assert max(trips.values()) == 3, trips
    for duty in second.call("GET", "/duties")["items"]:
        assert duty["minutes_left"] == 39 - 10 * trips[duty["driver"]], duty

    # A train is only turned away if each driver is out of minutes, or busy at that time.
    for diversion in diversions:
        if diversion["status"] == "uncovered":
            busy = {leg["driver"] for leg in legs if leg["departs_at"] == diversion["departs_at"]}
            assert all(trips[f"D{number}"] == 3 or f"D{number}" in busy for number in range(DRIVERS))
