#!/usr/bin/env python3
"""Fills the service with 100,000 pours and 2,000,000 loads, and restarts it. This takes minutes.

Set PROGRAM to the built program, and PORT to a free port.
"""
import os
import sys
import time

sys.path.insert(0, os.path.join(os.path.dirname(os.path.abspath(__file__)), "..", "test"))
from support.service import Service, in_parallel, largest_pour, retest, truck

FULL = {"error": "limit_reached"}

with Service() as service:
    def create(number):
        service.expect(201, f"owner{number % 10}", "POST", "/pours", largest_pour())

    def fill(pour):
        for number in range(5000):
            service.expect(201, "hand0", "POST", f"/pours/{pour}/loads", truck(number))

    in_parallel(create, range(100_000))
    in_parallel(fill, range(1, 401))
    service.kill()
    began = time.monotonic()
    service.start()
    print(f"restarted in {time.monotonic() - began:.1f} s")

    assert service.expect(409, "owner10", "POST", "/pours", largest_pour()) == FULL
    assert service.expect(409, "hand0", "POST", "/pours/401/loads", truck(0)) == FULL
    assert len(service.expect(200, "hand0", "GET", "/pours/400/loads")["loads"]) == 5000
    assert service.expect(200, "hand0", "GET", "/pours")["pours"][99]["on_site_l"] == 5_000_000
    assert service.expect(200, "hand0", "GET", "/pours?after=99900")["next"] is None

    path = f"/pours/400/loads/{truck(0)['ticket']}/place"
    service.expect(200, "hand0", "POST", path, {"placed_l": 1, "finished_at": "2025-05-01T09:00:00Z"})

    # A retest isn't another load, so it works on a full service.
    path = f"/pours/400/loads/{truck(1)['ticket']}/retest"
    assert service.expect(201, "hand0", "POST", path, retest(0, 51))["reasons"] == ["water"]

    # Nor is a correction.
    path = f"/pours/400/loads/{truck(2)['ticket']}/volume"
    assert service.expect(200, "hand0", "PUT", path, {"volume_l": 20_000})["logged_volume_l"] == 1000

    # A placed load can be corrected there too, and a late retest is stored.
    path = f"/pours/400/loads/{truck(0)['ticket']}/volume"
    assert service.expect(200, "hand0", "PUT", path, {"volume_l": 1})["returned_l"] == 0
    path = f"/pours/400/loads/{truck(3)['ticket']}/retest"
    service.expect(201, "hand0", "POST", path, retest(1, 50))
    assert service.expect(201, "hand0", "POST", path, retest(0, 1))["reasons"] == ["water"]
