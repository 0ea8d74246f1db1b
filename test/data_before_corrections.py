#!/usr/bin/env python3
"""Opens a DATA folder that the last build without corrections wrote, and corrects its loads."""
from support.old_data import OldData
from support.service import truck

# Its one pour of 10,000 litres has these loads of 1,000. `watered` has 40 of the 50 it's allowed.
SAVED = [
    ("accepted", "accepted"),
    ("watered", "accepted"),
    ("stiff", "rejected"),
    ("placed", "placed"),
    ("manual", "rejected"),
]

with OldData("data_before_corrections.tar.xz") as service:
    def send(status, ticket, volume_l):
        path = f"/pours/1/loads/{ticket}/volume"
        return service.expect(status, "hand0", "PUT", path, {"volume_l": volume_l})

    pour, loads = service.records()
    assert (pour["outstanding_l"], pour["on_site_l"], pour["returned_l"]) == (5000, 2000, 100)
    assert [(load["ticket"], load["state"]) for load in loads] == SAVED
    for load in loads:
        assert (load["volume_l"], load["logged_volume_l"], load["corrected_by"]) == (1000, 1000, None)

    assert send(409, "accepted", 6001) == {"error": "over_order"}
    assert send(409, "watered", 799) == {"error": "over_allowance"}
    assert send(409, "placed", 899) == {"error": "over_volume"}
    for load, volume_l in zip(loads, [6000, 800, 1200, 900, 700]):
        load.update(volume_l=volume_l, returned_l=0, corrected_by="hand0")
        assert send(200, load["ticket"], volume_l) == load

    pour.update(outstanding_l=400, on_site_l=6800, rejected_l=1900, returned_l=0)
    assert service.records_after_kill() == (pour, loads)
    as_logged = {**truck(0), "ticket": "accepted"}
    assert service.expect(200, "hand0", "POST", "/pours/1/loads", as_logged) == loads[0]
