#!/usr/bin/env python3
"""Plans the longest route that's allowed, with a stop at each station and 1,000 drivers on duty,
covers it again when it loses its driver on the way, takes away everyone's way back, retimes a
train that has a driver for each section, and has everyone's knowledge of a section lapse."""
import concurrent.futures
import datetime
import threading

from service import TODAY, book_everyone, later_at, run_sql, running, skip_to, timed

SECTIONS, DRIVERS = 100, 1000


def teach(condition):
    """Has driver number d know section number s wherever the condition holds, and no other."""
    run_sql(f"""
        delete from knowledge where subject = 'section';
        insert into knowledge
        select 'D' || d, 'section', 'X' || s, current_date
        from generate_series(1, {DRIVERS}) d, generate_series(0, {SECTIONS - 1}) s where {condition};
        analyze knowledge, duty, travel_time""")


def plan(server, train):
    return timed(train, server.divert, train, SECTIONS, 300)


def put_off(server, diversion, minutes):
    """Adds the minutes to each time of a train that hasn't left, and stops everywhere."""
    def later(text):
        moment = datetime.datetime.fromisoformat(text.replace("Z", "+00:00"))
        return (moment + datetime.timedelta(minutes=minutes)).isoformat()

    path = f"/diversions/{diversion['id']}"
    route = server.call("GET", path)["route"]
    calls = [{"via": run["section"], "station": run["to_station"], "arrives_at": later(run["arrives_at"])} for run in route]
    for call, run in zip(calls, route[1:]):
        call["departs_at"] = later(run["departs_at"])
    return server.call("PUT", f"{path}/times", {"departs_at": later(route[0]["departs_at"]), "calls": calls})


def book_each_section(diversion):
    """Gives each section to the driver who waits where it begins, and has them all set off early."""
    run_sql(f"""
        update run set trip_id = null, reason = null where diversion_id = {diversion['id']};
        delete from trip where diversion_id = {diversion['id']};
        insert into trip (diversion_id, duty_id, sets_off_at, from_station, departs_at, to_station, arrives_at, back_at)
        select diversion_id, duty.id, '{later_at(200)}', from_station, departs_at, to_station, arrives_at, arrives_at + '70 min'
        from run join duty on duty.station = from_station and starts_at = '{later_at(0)}'
        where diversion_id = {diversion['id']};
        update run set trip_id = trip.id from trip
        where (trip.diversion_id, trip.from_station) = (run.diversion_id, run.from_station)
          and run.diversion_id = {diversion['id']}""")


with running() as server:
    server.lay_line(SECTIONS)
    run_sql(f"""
        insert into driver select 'D' || d, 'A driver' from generate_series(1, {DRIVERS}) d;
        insert into knowledge select code, 'train_type', 'TGV', current_date from driver;
        insert into travel_time
        select one.code, other.code, 10 + abs(hashtext(least(one.code, other.code) || greatest(one.code, other.code)) % 60)
        from station one, station other where one.code <> other.code;
        insert into duty (driver, station, starts_at, ends_at, minutes)
        select 'D' || d, 'S' || d % {SECTIONS}, '{later_at(0)}', '{later_at(900)}', 600
        from generate_series(1, {DRIVERS}) d""")

    teach("s between d % 100 - 30 and d % 100")
    relay = plan(server, "RELAY-OF-4")
    assert len(relay["legs"]) == 4

    # The database wouldn't let `teach` take knowledge from drivers who are booked to use it.
    server.call("POST", f"/diversions/{relay['id']}/cancel")

    # Only one driver knows the first section and the last, so nearly every relay looks hopeful.
    teach("case when d = 1 then s <> 50 else s between 1 and 98 end")
    uncovered = plan(server, "NO-RELAY")["uncovered"]
    assert [(gap["section"], gap["reason"]) for gap in uncovered] == [("X99", "no_relay")]

    # However fast this machine is, this plan keeps its transaction waiting for over 4 s.
    teach("true")
    threading.Timer(1, server.pause, [4]).start()
    diversion = plan(server, "ALL-KNOW-ALL")
    [leg] = diversion["legs"]

    # Another controller diverts a short train over and over, so each try at a slow plan conflicts.
    with concurrent.futures.ThreadPoolExecutor(1) as pool:
        slow = pool.submit(timed, "AMONG-OTHERS", server.divert, "AMONG-OTHERS", SECTIONS // 2, 300)
        threading.Timer(0.2, server.pause, [3]).start()
        while not slow.done():
            server.call("POST", f"/diversions/{server.divert('SHORT', 1, 300)['id']}/cancel")
    assert slow.result()["status"] == "covered"
    server.call("POST", f"/diversions/{slow.result()['id']}/cancel")

    drive = {"day": str(TODAY.date()), "train_type": "TGV", "sections": [f"X{at % 100}" for at in range(500)]}
    server.call("POST", "/drivers/D1/uses", drive)

    # The train has just left S10, and a section half an hour ahead is withdrawn from its driver.
    skip_to(330)
    path = f"/diversions/{diversion['id']}"
    timed("withdrawing", server.call, "DELETE", f"/drivers/{leg['driver']}/knowledge/section/X20")
    covered = timed("covering again", server.call, "POST", f"{path}/cover")
    assert [leg["to_station"] for leg in covered["legs"]] == ["S20", "S100"]

    # Nobody knows the last section any more, so every way to cover the train is tried in vain.
    server.call("DELETE", f"/drivers/{covered['legs'][1]['driver']}/knowledge/section/X99")
    run_sql("delete from knowledge where code = 'X99'")
    uncovered = timed("moving ends in vain", server.call, "POST", f"{path}/cover")["uncovered"]
    assert [(gap["section"], gap["reason"]) for gap in uncovered] == [("X99", "route_not_known")]

    # The first driver is still with the train, and is assessed on what they lack.
    for section in ["X20", "X99"]:
        server.call("PUT", f"/drivers/{leg['driver']}/knowledge/section/{section}", {"assessed_on": str(TODAY.date())})
    [whole] = timed("moving ends", server.call, "POST", f"{path}/cover")["legs"]
    assert all(whole[key] == leg[key] for key in ["driver", "sections", "duty_minutes"])

    # The clock is real, so the train may have reached S11 by now.
    timed("ending the duty", server.call, "POST", f"/duties/{leg['duty_id']}/end")
    assert server.call("GET", path)["legs"][0]["sections"][:10] == [f"X{at}" for at in range(10)]

    # Every driver is out on the first of five trips from S0 to S1 when that way is removed.
    run_sql(f"""
        insert into duty (driver, station, starts_at, ends_at, minutes)
        select code, 'S0', '{later_at(0)}', '{later_at(900)}', 600 from driver;
        insert into trip (duty_id, sets_off_at, from_station, departs_at, to_station, arrives_at, back_at)
        select id, start, 'S0', start + '5 min', 'S1', start + '10 min', start + '100 min'
        from duty, generate_series(starts_at, starts_at + '400 min', '100 min') start
        where starts_at = '{later_at(0)}';
        analyze duty, trip""")
    skip_to(20)
    overrun = timed("removing a way back", server.call, "DELETE", "/travel-times/S0/S1")["overrun_duties"]
    assert len(overrun) == DRIVERS and overrun == sorted(overrun)

    server.call("PUT", "/travel-times/S0/S1", {"minutes": 10})
    run_sql(f"""
        insert into knowledge select code, 'section', 'X99', current_date from driver on conflict do nothing;
        insert into duty (driver, station, starts_at, ends_at, minutes)
        select 'D' || d, 'S' || d - 1, '{later_at(0)}', '{later_at(900)}', 600
        from generate_series(1, {SECTIONS}) d""")
    diversion = server.divert("LATE", SECTIONS, 300)
    assert len(timed("retiming one leg", put_off, server, diversion, 5)["legs"]) == 1

    book_each_section(diversion)
    assert len(timed("retiming 100 legs", put_off, server, diversion, 5)["legs"]) == SECTIONS

    book_each_section(diversion)
    skip_to(210)
    assert len(timed("retiming 100 who have set off", put_off, server, diversion, 5)["legs"]) == SECTIONS
    too_late = timed("turning 100 back", put_off, server, diversion, 600)
    assert (too_late["legs"], too_late["overrun_duties"]) == ([], [])

    # Every driver has set off for a train of their own over X0, which they last used 100 days ago.
    run_sql(f"""
        delete from knowledge where code = 'X0';
        insert into knowledge select code, 'section', 'X0', current_date - 100 from driver""")
    book_everyone(0, 0)
    skip_to(20)
    shorter = timed("a shorter period", server.call, "PUT", "/sections/X0/lapse", {"days": 30})
    assert len(shorter["uncovered_diversions"]) == DRIVERS
    timed("a longer period", server.call, "PUT", "/sections/X0/lapse", {"days": 730})
    known = timed("listing knowledge", server.call, "GET", "/drivers/D1/knowledge?limit=100")["items"]
    assert [entry["code"] for entry in known if not entry["is_current"]] == ["X0"]
