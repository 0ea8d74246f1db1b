#!/usr/bin/env python3
"""Runs README.md's own commands to stop a busy service, copy its data, and restore that."""
import http.client
import os
import shutil
import subprocess
import threading
from concurrent.futures import ThreadPoolExecutor

from support.readme import COMMANDS, section
from support.service import CREW, Service, in_parallel, largest_pour, truck

STOP, COPY, RESTORE = COMMANDS.findall(section("Backing up and restoring"))

with Service() as service:
    def run(commands):
        env = dict(os.environ, pid=str(service.process.pid))
        return subprocess.run(["sh", "-c", commands], cwd=service.folder.name, env=env).returncode

    def stop():
        # A shell would collect the service's exit, and until that's done it seems to be running.
        threading.Thread(target=service.process.wait).start()
        assert run(STOP) == 0 and service.process.wait() == 0

    def create():
        return service.expect(201, "owner0", "POST", "/pours", largest_pour())["id"]

    def records():
        paths = ["/pours"] + [f"/pours/{pour}/loads" for pour in pours]
        return [service.expect(200, "owner0", "GET", path) for path in paths]

    def change_crew(number):
        service.expect(200, "owner0", "PUT", "/pours/1/crew", {"crew": CREW[number % 50:]})

    def log_until_stopped(pour):
        """Returns the loads that were answered."""
        logged = []
        try:
            for number in range(5000):
                status, load = service.call("owner0", "POST", f"/pours/{pour}/loads", truck(number))
                if status != 201:
                    break
                logged.append(load)
                if number == 20:
                    is_busy.set()
        except (OSError, http.client.HTTPException):
            pass
        return logged

    # So many changes make the service rewrite its files.
    pours = [create() for _ in range(4)]
    in_parallel(change_crew, range(10_000))

    is_busy = threading.Event()
    with ThreadPoolExecutor(len(pours)) as pool:
        answered = pool.map(log_until_stopped, pours)
        assert is_busy.wait(60)
        stop()
    assert run(COPY) == 0
    assert run(COPY) != 0, "a second copy mustn't be mixed with the first"

    service.start()
    at_copy = records()
    for logged, log in zip(answered, at_copy[1:]):
        assert log["loads"][:len(logged)] == logged

    # It's restored once in place of data that has moved on, and once after that is lost.
    for is_lost in [False, True]:
        assert create() == 5
        in_parallel(change_crew, range(1000))
        stop()
        if is_lost:
            shutil.rmtree(os.path.join(service.folder.name, "data"))
        assert run(RESTORE) == 0
        service.start(DATA_THERE="1")
        assert records() == at_copy
