#!/usr/bin/env python3
"""Runs the built server at its quotas: 500 barrels, each with 1,000 harvests, and 240 rounds."""
import datetime, json, os, subprocess, time, urllib.error, urllib.request
from concurrent.futures import ThreadPoolExecutor
from decimal import Decimal

TOKEN = "the master's token for this script"
BARRELS, HARVESTS, ROUNDS = 500, 1000, 240
TODAY = datetime.datetime.now(datetime.timezone.utc).date()


def day(offset):
    return str(TODAY + datetime.timedelta(days=offset))


def call(method, path, body=None, status=200):
    request = urllib.request.Request(
        os.environ["URL"] + path,
        data=None if body is None else json.dumps(body).encode(),
        headers={"authorization": "Bearer " + TOKEN, "content-type": "application/json"},
        method=method,
    )
    try:
        reply = urllib.request.urlopen(request, timeout=630)
    except urllib.error.HTTPError as refusal:
        reply = refusal
    text = reply.read()
    assert reply.status == status, (method, path, reply.status, text[:300])
    return json.loads(text, parse_float=Decimal)


def timed(method, path, body=None, status=200):
    began = time.time()
    reply = call(method, path, body, status)
    print(f"{time.time() - began:6.2f} s  {method} {path}", flush=True)
    return reply


def wait_for_server():
    for _ in range(300):
        try:
            return urllib.request.urlopen(os.environ["URL"] + "/healthz")
        except OSError:
            time.sleep(0.1)
    raise SystemExit("the server didn't start")


def check():
    portions = [{"harvest": day(-4000 - 30 * n), "litres": 999.999} for n in range(HARVESTS)]
    barrel = lambda number: {"number": number, "tier": 1, "capacity": 1_000_000, "floor": 1000, "portions": portions}

    for number in range(1, BARRELS + 1):
        call("POST", "/barrels", barrel(number), 201)
    assert call("POST", "/barrels", barrel(BARRELS + 1), 409)["code"] == "too_many_barrels"
    fill = {"kind": "fill", "barrel": 1, "harvest": day(0), "litres": 1}
    assert timed("POST", "/entries", fill, 409)["code"] == "too_many_harvests"

    draws = [{"barrel": number, "litres": 777.777} for number in range(1, BARRELS + 1)]
    claims = {"min_age_years": 10, "min_average_years": 50}
    bottling = timed("POST", "/entries", {"kind": "bottling", "draws": draws, **claims}, 201)
    moved = bottling["moved"]
    assert sum(portion["litres"] for portion in moved["portions"]) == moved["litres"] == Decimal("388888.5")
    timed("POST", f"/entries/{bottling['id']}/undo")
    assert timed("GET", "/barrels?limit=100")["items"][99]["litres"] == 999_999

    # Eight workers pour between the same two barrels at once.
    transfer = {"kind": "transfer", "from": 2, "to": 1, "litres": 0.007}
    with ThreadPoolExecutor(8) as workers:
        list(workers.map(lambda _: call("POST", "/entries", transfer, 201), range(100)))
    for number, litres in [(1, "999999.7"), (2, "999998.3")]:
        shown = call("GET", f"/barrels/{number}")
        assert sum(portion["litres"] for portion in shown["portions"]) == shown["litres"] == Decimal(litres)
    assert len(timed("GET", "/entries?limit=100")["items"]) == 100

    # A worker who keeps pouring doesn't hold off a bottling from all the other barrels.
    with ThreadPoolExecutor(1) as bottler:
        long_entry = bottler.submit(timed, "POST", "/entries", {"kind": "bottling", "draws": draws[2:]}, 201)
        while not long_entry.done():
            call("POST", "/entries", {"kind": "transfer", "from": 1, "to": 2, "litres": 0.001}, 201)
            time.sleep(0.2)
        long_entry.result()

    for number in range(1, BARRELS + 1):
        call("PATCH", f"/barrels/{number}", {"tier": (number - 1) // 5 + 1})
    targets = [{"on": day(1 + 30 * n), "litres": 1_000_000, "new_stock": 5_000_000} for n in range(ROUNDS)]
    brief = {"targets": targets, "min_age_years": 10, "evaporation_percent": 3, "more_years": 0}
    plan = timed("POST", "/plans", brief, 201)
    assert len(plan["projection"]) == ROUNDS
    assert all(year["shortfall"] == 0 and year["ages"]["youngest_years"] >= 10 for year in plan["projection"])
    assert timed("GET", f"/plans/{plan['id']}") == plan
    timed("GET", "/plans")

    plan = timed("POST", "/plans", {**brief, "min_age_years": 0, "min_average_years": 50}, 201)
    assert len(plan["projection"]) == ROUNDS
    assert all(year["shortfall"] == 0 and year["ages"]["average_years"] >= 50 for year in plan["projection"])

    plan = timed("POST", "/plans", {**brief, "jug_litres": 7}, 201)
    poured = [step["litres"] for step in plan["order"]["steps"] if step["kind"] == "transfer"]
    assert poured and all(litres % 7 == 0 for litres in poured)
    assert len(plan["projection"]) == ROUNDS and all(year["shortfall"] == 0 for year in plan["projection"])


def with_server(run):
    server = subprocess.Popen([os.environ["PROGRAM"]], env={**os.environ, "ADMIN_TOKEN": TOKEN})
    try:
        wait_for_server()
        run()
    finally:
        server.terminate()
        server.wait()


if __name__ == "__main__":
    with_server(check)
