#!/usr/bin/env python3
"""Lengthens the way that 1,000 drivers are on, until they all turn back and miss their next duty."""
from service import book_everyone, run_sql, running, skip_to, timed

DRIVERS = 1000

with running() as server:
    server.lay_line(3)
    for station in ["S1", "S2", "S3"]:
        server.call("PUT", f"/travel-times/S0/{station}", {"minutes": 10})
    run_sql(f"""
        insert into driver select 'D' || d, 'A driver' from generate_series(1, {DRIVERS}) d;
        insert into knowledge select code, 'train_type', 'TGV', current_date from driver;
        insert into knowledge select driver.code, 'section', section.code, current_date from driver, section""")

    # Every driver is on the way from S0 to a train at S1, and has another on their next duty.
    book_everyone(1, 0)
    book_everyone(2, 600)
    skip_to(20)
    in_time = timed("a longer way there", server.call, "PUT", "/travel-times/S0/S1", {"minutes": 55})
    assert in_time == {"uncovered_diversions": [], "overrun_duties": []}
    too_long = timed("turning 1,000 back", server.call, "PUT", "/travel-times/S0/S1", {"minutes": 400})
    assert [len(too_long[key]) for key in ["uncovered_diversions", "overrun_duties"]] == [2 * DRIVERS, DRIVERS]
    last = f"/diversions/{too_long['uncovered_diversions'][-1]}"
    [gap] = timed("covering among 1,000 who are out", server.call, "POST", f"{last}/cover")["uncovered"]
    assert gap["reason"] == "already_booked"
