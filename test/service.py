"""What the scripts share: two real copies of the server on one database, and requests for them."""
import json
import os
import subprocess
import sys
import time
import urllib.error
import urllib.request
from contextlib import contextmanager

TOKEN = "the-admin-token-for-this-script"
PORTS = [int(os.environ["PORT"]) + n for n in range(2)]


def call(path, body=None, copy=0, tries=1):
    request = urllib.request.Request(
        f"http://127.0.0.1:{PORTS[copy]}{path}",
        None if body is None else json.dumps(body, separators=(",", ":")).encode(),
        {"authorization": f"Bearer {TOKEN}", "content-type": "application/json"},
    )
    try:
        with urllib.request.urlopen(request, timeout=660) as reply:
            return None if reply.status == 204 else json.load(reply)
    except urllib.error.HTTPError as refusal:
        if refusal.code == 503 and tries > 1:
            return call(path, body, copy, tries - 1)
        sys.exit(f"{path}: {refusal.code} {refusal.read().decode()}")


def timed(what, path, body=None):
    start = time.monotonic()
    reply = call(path, body)
    print(f"{time.monotonic() - start:6.2f} s  {what}", flush=True)
    return reply


def wait_until_up(copy):
    for _ in range(600):
        try:
            return urllib.request.urlopen(f"http://127.0.0.1:{PORTS[copy]}/healthz").close()
        except OSError:
            time.sleep(0.1)
    sys.exit("the server didn't start")


def species(name, region, *depths):
    ranges = [{"region_id": region, "min_depth_m": a, "max_depth_m": b} for a, b in depths]
    return {"name": name, "ranges": ranges}


def revision(kind, retired, successors):
    return {"kind": kind, "reference": "x" * 2000, "retired_ids": retired, "successors": successors}


def full_survey(site, names):
    """Has a sighting of three colonies at every 10 cm from 0 to 99.9 m."""
    seen = [{"name": names[n % len(names)], "depth_m": n / 10, "colonies": 3} for n in range(1000)]
    return {"site_id": site, "surveyed_on": "2020-01-01", "sightings": seen}


@contextmanager
def running():
    servers = [
        subprocess.Popen([os.environ["PROGRAM"]], env={**os.environ, "PORT": str(port), "ADMIN_TOKEN": TOKEN})
        for port in PORTS
    ]
    try:
        for copy in range(len(PORTS)):
            wait_until_up(copy)
        yield
    finally:
        for server in servers:
            server.terminate()
            server.wait()
