#!/usr/bin/env python3
"""Takes one owner and one pour to their limits, with the largest rows, and then kills the service."""
from support.service import Service, in_parallel, largest_pour, retest, truck

FULL = {"error": "limit_reached"}
NOTE = "🚚" * 500

with Service() as service:
    def create(_):
        return service.expect(201, "owner0", "POST", "/pours", largest_pour())["id"]

    def log(number):
        return service.expect(201, "hand49", "POST", "/pours/1/loads", truck(number))["ticket"]

    def retest_correct_and_reject(ticket):
        path = f"/pours/1/loads/{ticket}"
        for number, water_l in [(2, 10), (0, 20), (1, 20)]:
            service.expect(201, "hand1", "POST", f"{path}/retest", retest(number, water_l))
        assert service.expect(409, "hand1", "POST", f"{path}/retest", retest(3, 0)) == FULL
        service.expect(200, "hand2", "PUT", f"{path}/volume", {"volume_l": 3000})
        service.expect(200, "hand0", "POST", f"{path}/reject", {"note": NOTE})
        service.expect(200, "hand3", "PUT", f"{path}/volume", {"volume_l": 3500})

    assert sorted(in_parallel(create, range(10_000))) == list(range(1, 10_001))
    in_parallel(retest_correct_and_reject, in_parallel(log, range(5000)))
    service.kill()
    service.start()

    assert service.expect(409, "owner0", "POST", "/pours", largest_pour()) == FULL
    assert service.expect(201, "owner1", "POST", "/pours", largest_pour())["id"] == 10_001
    assert service.expect(409, "owner0", "POST", "/pours/1/loads", truck(5000)) == FULL

    page = service.expect(200, "hand7", "GET", "/pours?after=9900")
    assert [pour["id"] for pour in page["pours"]] == list(range(9901, 10_001))
    assert page["next"] == 10_000

    loads = service.expect(200, "owner0", "GET", "/pours/1/loads")["loads"]
    assert len(loads) == 5000 and all(load["note"] == NOTE and len(load["retests"]) == 3 for load in loads)
    assert all((load["volume_l"], load["logged_volume_l"]) == (3500, 1000) for load in loads)
    assert all([test["water_l"] for test in load["retests"]] == [20, 20, 10] for load in loads)
    assert all((load["settled_by"], load["corrected_by"]) == ("hand0", "hand3") for load in loads)

    closed = service.expect(200, "owner0", "POST", "/pours/1/close")
    assert (closed["rejected_l"], closed["cancelled_l"]) == (17_500_000, 2_500_000)
