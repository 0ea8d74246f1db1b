"""Runs the built program named by PROGRAM on PORT, and calls it."""
import http.client
import json
import os
import subprocess
import tempfile
import threading
from concurrent.futures import ThreadPoolExecutor

CREW = [f"hand{i}" for i in range(50)]
OWNERS = [f"owner{i}" for i in range(11)]


def token(name):
    return f"{name}-0123456789abcdef"


class Service:
    def __enter__(self):
        self.folder = tempfile.TemporaryDirectory()
        self.prepare()
        self.start()
        return self

    def __exit__(self, *failure):
        self.kill()
        self.folder.cleanup()

    def prepare(self):
        """Fills the folder before the first start. A new service needs nothing."""

    def start(self, **settings):
        tokens = ",".join(f"{name}:{token(name)}" for name in OWNERS + CREW)
        env = dict(os.environ, DATA=os.path.join(self.folder.name, "data"), TOKENS=tokens, **settings)
        self.connections = threading.local()
        self.process = subprocess.Popen(
            [os.environ["PROGRAM"]], env=env, stdout=subprocess.PIPE, stderr=subprocess.DEVNULL)
        assert self.process.stdout.readline().startswith(b"ready"), "the service didn't start"

    def kill(self):
        self.process.kill()
        self.process.wait()

    def call(self, name, method, path, body=None):
        """Returns the reply's status and its JSON. Each thread keeps one connection."""
        if not hasattr(self.connections, "open"):
            port = int(os.environ["PORT"])
            self.connections.open = http.client.HTTPConnection("127.0.0.1", port, timeout=120)
        connection = self.connections.open
        sent = None if body is None else json.dumps(body).encode()
        connection.request(method, path, sent, {"Authorization": f"Bearer {token(name)}"})
        reply = connection.getresponse()
        return reply.status, json.loads(reply.read())

    def expect(self, status, name, method, path, body=None):
        got, reply = self.call(name, method, path, body)
        assert got == status, (method, path, got, reply)
        return reply


def in_parallel(work, items):
    with ThreadPoolExecutor(32) as pool:
        return list(pool.map(work, items))


def largest_pour():
    return {"name": "🚚" * 100, "ordered_l": 20_000_000, "max_age_min": 90,
            "slump_min_mm": 75, "slump_max_mm": 125, "max_water_l_per_m3": 50, "crew": CREW}


def truck(number):
    return {"ticket": f"{number:032}", "volume_l": 1000, "batched_at": "2025-05-01T08:00:00Z",
            "tested_at": "2025-05-01T08:40:00Z", "slump_mm": 100}


def retest(number, water_l):
    """A load's retest, from 0 on, that passes unless it has too much water."""
    return {"tested_at": f"2025-05-01T08:5{number}:00Z", "slump_mm": 100, "water_l": water_l}
