#!/usr/bin/env python3
"""Asks for a steady plan at the quotas, which takes too long for the gate. After `stet build`:

    PROGRAM=tmp/main PORT=8099 URL=http://127.0.0.1:8099 DATA=$(mktemp -d) kit/bin/with-database slow/steady.py
"""
import pathlib, sys

sys.dont_write_bytecode = True
sys.path.insert(0, str(pathlib.Path(__file__).resolve().parent.parent / "test"))
from largest import BARRELS, HARVESTS, ROUNDS, call, day, timed, with_server


def check():
    # The slowest cellar that we've found: nearly all of it is tier 1, and the averages differ.
    for number in range(1, BARRELS + 1):
        tilt = number * 37 % 900
        portions = [{"harvest": day(-4000 - 30 * n), "litres": (999_999 - tilt * n) / 1000} for n in range(HARVESTS)]
        setup = {"tier": 1 if number <= 480 else 2, "capacity": 1_000_000, "floor": 1000}
        call("POST", "/barrels", {"number": number, "portions": portions, **setup}, 201)

    def brief(percent):
        targets = [{"on": day(1 + 30 * n), "litres": 50_000 * percent, "new_stock": 5_000_000} for n in range(ROUNDS)]
        return {"targets": targets, "min_age_years": 0, "min_average_years": 48, "evaporation_percent": 3, "more_years": 0}

    plan = timed("POST", "/plans", {**brief(100), "steady": True}, 201)
    percent = plan["steady_percent"]
    assert 0 < percent < 100 and len(plan["projection"]) == ROUNDS
    assert all(row["shortfall"] == 0 and row["ages"]["average_years"] >= 48 for row in plan["projection"])
    assert timed("GET", f"/plans/{plan['id']}") == plan

    ordinary = timed("POST", "/plans", brief(percent), 201)
    assert (ordinary["order"], ordinary["projection"]) == (plan["order"], plan["projection"])
    assert any(row["shortfall"] > 0 for row in timed("POST", "/plans", brief(percent + 1), 201)["projection"])

    plan = timed("POST", "/plans", {**brief(100), "steady": True, "jug_litres": 7}, 201)
    poured = [step["litres"] for step in plan["order"]["steps"] if step["kind"] == "transfer"]
    assert poured and all(litres % 7 == 0 for litres in poured)
    assert len(plan["projection"]) == ROUNDS and all(row["shortfall"] == 0 for row in plan["projection"])


with_server(check)
