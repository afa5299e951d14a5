"""Starts copies of the built server for the scripts beside this file, and calls them."""
import contextlib
import datetime
import json
import os
import signal
import subprocess
import time
import urllib.error
import urllib.request

TOKEN = "the-admins-token-for-scripts"
TODAY = datetime.datetime.now(datetime.timezone.utc).replace(hour=0, minute=0, second=0, microsecond=0)


def later_at(minute):
    """Returns a time on the day after tomorrow, which is still to come however long a script takes."""
    return (TODAY + datetime.timedelta(days=2, minutes=minute)).isoformat()


class Server:
    def __init__(self, port):
        self.port = port
        self.process = None

    def call(self, method, path, body=None):
        """Returns the reply's JSON, and raises unless its status is 2xx."""
        request = urllib.request.Request(
            f"http://127.0.0.1:{self.port}{path}",
            data=None if body is None else json.dumps(body).encode(),
            headers={"authorization": f"Bearer {TOKEN}", "content-type": "application/json"},
            method=method,
        )
        try:
            with urllib.request.urlopen(request, timeout=60) as reply:
                return json.loads(reply.read() or "null")
        except urllib.error.HTTPError as error:
            raise AssertionError(f"{method} {path}: {error.code} {error.read()}") from None

    def pause(self, seconds):
        """Gives the server no CPU time for a while, as a busy machine might."""
        self.process.send_signal(signal.SIGSTOP)
        time.sleep(seconds)
        self.process.send_signal(signal.SIGCONT)

    def wait_until_up(self):
        for _ in range(600):
            with contextlib.suppress(OSError):
                urllib.request.urlopen(f"http://127.0.0.1:{self.port}/healthz", timeout=5).close()
                return
            time.sleep(0.1)
        raise AssertionError("the server didn't start")

    def lay_line(self, sections):
        """Adds the stations S0, S1 and so on, where section Xn leads from Sn to the next."""
        self.call("PUT", "/train-types/TGV", {"name": "TGV"})
        for at in range(sections + 1):
            self.call("PUT", f"/stations/S{at}", {"name": f"Station {at}"})
        for at in range(sections):
            self.call("PUT", f"/sections/X{at}", {"from_station": f"S{at}", "to_station": f"S{at + 1}"})

    def divert(self, train, sections, departs):
        """Submits a train that stops at each station, and takes 3 minutes from one to the next."""
        calls = [
            {
                "via": f"X{at}",
                "station": f"S{at + 1}",
                "arrives_at": later_at(departs + 3 * at + 2),
                "departs_at": later_at(departs + 3 * at + 3),
            }
            for at in range(sections)
        ]
        diversion = {"train": train, "train_type": "TGV", "origin": "S0", "calls": calls}
        return self.call("POST", "/diversions", {**diversion, "departs_at": later_at(departs)})


@contextlib.contextmanager
def running(copy=0):
    server = Server(int(os.environ["PORT"]) + copy)
    settings = {**os.environ, "PORT": str(server.port), "ADMIN_TOKEN": TOKEN}
    with open(f"server-{copy}.log", "w") as log:
        server.process = subprocess.Popen([os.environ["PROGRAM"]], env=settings, stdout=log, stderr=log)
    try:
        server.wait_until_up()
        yield server
    except BaseException:
        with open(f"server-{copy}.log") as log:
            print("".join(log.readlines()[-10:]))
        raise
    finally:
        server.process.terminate()
        server.process.wait()
