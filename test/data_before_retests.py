#!/usr/bin/env python3
"""Opens a DATA folder that the last build without retests wrote, and retests its loads."""
from support.old_data import OldData
from support.service import retest

# Its one pour has a load of 1,000 litres in each state.
SAVED = [
    ("accepted", "accepted", []),
    ("stiff", "rejected", ["slump_low"]),
    ("wet", "rejected", ["slump_high"]),
    ("late", "rejected", ["age", "slump_low"]),
    ("placed", "placed", []),
    ("manual", "rejected", ["manual"]),
]

with OldData("data_before_retests.tar.xz") as service:
    def send(status, ticket, water_l):
        path = f"/pours/1/loads/{ticket}/retest"
        return service.expect(status, "hand0", "POST", path, retest(0, water_l))

    pour, loads = service.records()
    assert (pour["max_water_l_per_m3"], pour["on_site_l"], pour["rejected_l"]) == (0, 1000, 4000)
    assert [(load["ticket"], load["state"], load["reasons"]) for load in loads] == SAVED
    assert all(load["retests"] == [] for load in loads)

    retested = [send(201, "accepted", 0), send(201, "stiff", 0), send(201, "wet", 1)]
    assert [load["reasons"] for load in retested] == [[], [], ["water"]]
    for ticket in ["late", "placed", "manual"]:
        assert send(409, ticket, 0) == {"error": "already_settled"}

    pour.update(on_site_l=2000, rejected_l=3000)
    assert service.records_after_kill() == (pour, retested + loads[3:])
