#!/usr/bin/env python3
"""Times the built program's plan for 5,000 ready pots, with the longest ids and a car for each."""
import json
import os
import subprocess
import time
import zlib

POTS = 5000
POSITIONS = 1000


def pot_id(number):
    return str(number).rjust(200, "p")


def events(holds, rushed):
    yield dict(
        type="started", car_weight_kg=400, car_floor_cm2=20000, max_moisture_percent=2,
        recheck_seconds=3600, gather_seconds=600, wall_bands_mm=[15, 40], hold_pushes=holds,
        zones=[dict(name="fire", positions=POSITIONS, seconds=[60, 120])],
    )
    for number in range(POTS):
        wall_mm = 35 if number % 50 == 0 else 10
        yield dict(type="arrived", id=pot_id(number), weight_kg=400, floor_cm2=1, wall_mm=wall_mm)
        yield dict(type="checked", pot=pot_id(number), moisture_percent=1)
    for pot in rushed:
        yield dict(type="rushed", pot=pot)


newest_first = [pot_id(number) for number in reversed(range(POTS))]
for holds, rushed in ([0, 0], []), ([0, 200], []), ([10**9, 10**9], []), ([0, 200], newest_first):
    with open("journal", "w") as journal:
        for event in events(holds, rushed):
            entry = json.dumps(dict(at="2027-01-04T08:00:00Z", event=event))
            journal.write(f"{zlib.crc32(entry.encode()):08x} {entry}\n")

    began = time.monotonic()
    plan = subprocess.check_output([os.environ["PROGRAM"], "plan", "."], text=True)
    took = time.monotonic() - began
    print(f"holds {holds}, {len(rushed)} rushed: {took:.1f} s")
    assert took < 5

    fired = [line.split("; out ")[1] for line in plan.splitlines() if not line.endswith("out none")]
    assert sorted(fired) == sorted(map(pot_id, range(POTS)))
    assert fired[:len(rushed)] == rushed
