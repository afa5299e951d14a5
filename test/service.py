"""Starts copies of the built server for the scripts beside this file, calls them, and edits
their database."""
import contextlib
import datetime
import json
import os
import signal
import subprocess
import time
import urllib.error
import urllib.request

TOKEN = "the-admins-token-for-scripts"
TODAY = datetime.datetime.now(datetime.timezone.utc).replace(hour=0, minute=0, second=0, microsecond=0)


def later_at(minute):
    """Returns a time on the day after tomorrow, which is still to come however long a script takes."""
    return (TODAY + datetime.timedelta(days=2, minutes=minute)).isoformat()


def run_sql(statements):
    command = ["psql", os.environ["DATABASE_URL"], "-q", "-v", "ON_ERROR_STOP=1", "-c", statements]
    subprocess.run(command, check=True)


def timed(name, call, *args):
    began = time.monotonic()
    reply = call(*args)
    print(f"{name} took {time.monotonic() - began:.2f} s")
    return reply


def skip_to(minute):
    """Moves all that's booked earlier, so that it's now `later_at(minute)`."""
    def earlier(*columns):
        shift = f"(timestamptz '{later_at(minute)}' - date_trunc('minute', now()))"
        return ", ".join(f"{column} = {column} - {shift}" for column in columns)

    run_sql(f"""
        update duty set {earlier("starts_at", "ends_at")};
        update trip set {earlier("sets_off_at", "departs_at", "arrives_at", "furthest_at", "back_at", "out_until")};
        update run set {earlier("departs_at", "arrives_at")};
        update diversion set {earlier("departs_at", "arrives_at")}""")


def book_everyone(section, starts):
    """Puts every driver on duty at S0, with a train of their own over the section an hour later.
    They set off for it at once."""
    starts_at, departs_at, arrives_at, back_at, ends_at = (later_at(starts + at) for at in [0, 60, 70, 140, 600])
    ends = f"'S{section}', 'S{section + 1}'"
    run_sql(f"""
        insert into duty (driver, station, starts_at, ends_at, minutes)
        select code, 'S0', '{starts_at}', '{ends_at}', 600 from driver;
        insert into diversion
        select id, driver, 'TGV', 'covered', '{departs_at}', '{arrives_at}' from duty where starts_at = '{starts_at}';
        insert into run
        select id, 0, 'X{section}', {ends}, departs_at, arrives_at, true, true from diversion where departs_at = '{departs_at}';
        insert into trip (diversion_id, duty_id, sets_off_at, from_station, to_station, departs_at, arrives_at, back_at)
        select id, id, '{starts_at}', {ends}, departs_at, arrives_at, '{back_at}'
        from diversion where departs_at = '{departs_at}';
        update run set trip_id = trip.id from trip
        where trip.diversion_id = run.diversion_id and run.departs_at = '{departs_at}';
        analyze""")


class Server:
    def __init__(self, port):
        self.port = port
        self.process = None

    def call(self, method, path, body=None):
        """Returns the reply's JSON, and raises unless its status is 2xx."""
        request = urllib.request.Request(
            f"http://127.0.0.1:{self.port}{path}",
            data=None if body is None else json.dumps(body).encode(),
            headers={"authorization": f"Bearer {TOKEN}", "content-type": "application/json"},
            method=method,
        )
        try:
            with urllib.request.urlopen(request, timeout=60) as reply:
                return json.loads(reply.read() or "null")
        except urllib.error.HTTPError as error:
            raise AssertionError(f"{method} {path}: {error.code} {error.read()}") from None

    def pause(self, seconds):
        """Gives the server no CPU time for a while, as a busy machine might."""
        self.process.send_signal(signal.SIGSTOP)
        time.sleep(seconds)
        self.process.send_signal(signal.SIGCONT)

    def wait_until_up(self):
        for _ in range(600):
            with contextlib.suppress(OSError):
                urllib.request.urlopen(f"http://127.0.0.1:{self.port}/healthz", timeout=5).close()
                return
            time.sleep(0.1)
        raise AssertionError("the server didn't start")

    def lay_line(self, sections):
        """Adds the stations S0, S1 and so on, where section Xn leads from Sn to the next."""
        self.call("PUT", "/train-types/TGV", {"name": "TGV"})
        for at in range(sections + 1):
            self.call("PUT", f"/stations/S{at}", {"name": f"Station {at}"})
        for at in range(sections):
            self.call("PUT", f"/sections/X{at}", {"from_station": f"S{at}", "to_station": f"S{at + 1}"})

    def divert(self, train, sections, departs):
        """Submits a train that stops at each station, and takes 3 minutes from one to the next."""
        calls = [
            {
                "via": f"X{at}",
                "station": f"S{at + 1}",
                "arrives_at": later_at(departs + 3 * at + 2),
                "departs_at": later_at(departs + 3 * at + 3),
            }
            for at in range(sections)
        ]
        diversion = {"train": train, "train_type": "TGV", "origin": "S0", "calls": calls}
        return self.call("POST", "/diversions", {**diversion, "departs_at": later_at(departs)})


@contextlib.contextmanager
def running(copy=0):
    server = Server(int(os.environ["PORT"]) + copy)
    settings = {**os.environ, "PORT": str(server.port), "ADMIN_TOKEN": TOKEN}
    with open(f"server-{copy}.log", "w") as log:
        server.process = subprocess.Popen([os.environ["PROGRAM"]], env=settings, stdout=log, stderr=log)
    try:
        server.wait_until_up()
        yield server
    except BaseException:
        with open(f"server-{copy}.log") as log:
            print("".join(log.readlines()[-10:]))
        raise
    finally:
        server.process.terminate()
        server.process.wait()
