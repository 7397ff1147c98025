#!/usr/bin/env python3
"""Fills the largest garage through the built server, kills it, and times each read.

Usage: large_garage.py [READINGS COUNTS [full [dense]]], in an empty folder, with PROGRAM and PORT set.
With `full`, those numbers are the quotas, and one more of each has to be refused. With
`dense`, the readings are all in one week, so that each of them can stand in four times.
"""
import datetime
import http.client
import json
import os
import random
import select
import subprocess
import sys
import time

READINGS, COUNTS = map(int, sys.argv[1:3] or [200_000, 2_000])
LEVELS, BATCH, TOKEN = 31, 5_000, "a-token-for-this-script"
OUTAGES = COUNTS // 5
IS_FULL, IS_DENSE = "full" in sys.argv, "dense" in sys.argv
START = datetime.datetime(2020, 9, 13, 12, 26, 40)
STEP = datetime.timedelta(seconds=0.1 if IS_DENSE else 10)


def start():
    server = subprocess.Popen([os.environ["PROGRAM"]], stdout=subprocess.PIPE, stderr=log)
    assert server.stdout.readline(), "the server didn't start"
    return server, http.client.HTTPConnection("127.0.0.1", int(os.environ["PORT"]))


def call(method, path, body=None, status=200, garage="big"):
    headers = {"authorization": f"Bearer {TOKEN}", "content-type": "application/json"}
    connection.request(method, f"/garages/{garage}{path}", body and json.dumps(body), headers)
    reply = connection.getresponse()
    text = reply.read()
    assert reply.status == status, (path, reply.status, text[:200])
    return text and json.loads(text)


def timed(path):
    began = time.monotonic()
    reply = call("GET", path)
    print(f"{time.monotonic() - began:7.3f} s  {path}", flush=True)
    return reply


def correct(new_design, status=200):
    began = time.monotonic()
    reply = call("PUT", "", new_design, status)
    print(f"{time.monotonic() - began:7.3f} s  PUT, answered {status}", flush=True)
    return reply


def is_answered_within(patience):
    """A driver asks for the free spaces, and hangs up after that many seconds."""
    driver = http.client.HTTPConnection("127.0.0.1", int(os.environ["PORT"]), timeout=patience)
    try:
        driver.request("GET", "/garages/big/spaces")
        return driver.getresponse().status == 200
    except TimeoutError:
        return False
    finally:
        driver.close()


def stamp(step):
    return (START + STEP * step).isoformat() + "Z"


def design(spaces=100):
    places = ["outside"] + [f"l{level}" for level in range(1, LEVELS + 1)]
    lanes = [
        {"id": "side-in", "from": "outside", "to": "l1"},
        {"id": "side-out", "from": "l1", "to": "outside"},
    ]
    for level in range(1, LEVELS + 1):
        lanes.append({"id": f"up{level}", "from": places[level - 1], "to": places[level]})
        lanes.append({"id": f"down{level}", "from": places[level], "to": places[level - 1]})
    areas = [{"id": place, "capacity": spaces} for place in places[1:]]
    return {"capacity": spaces * LEVELS, "areas": areas, "lanes": lanes}


def fill():
    """Moves one car a step between neighboring levels. Returns the hand counts."""
    rng = random.Random(1)
    cars = [0] * (LEVELS + 1)  # 0 is the street
    batch, counts, step, sent = [], [], 0, 0
    while sent < READINGS:
        step += 1
        level, is_up = rng.randint(1, LEVELS), rng.random() < 0.5
        source, target = (level - 1, level) if is_up else (level, level - 1)
        if (source and cars[source] == 0) or (target and cars[target] == 100):
            continue
        cars[source] -= 1
        cars[target] += 1
        lane = f"up{level}" if is_up else f"down{level}"
        if lane == "down1" and rng.random() < 0.1:
            continue  # This exit misses a tenth of its cars.

        batch.append({"lane": lane, "at": stamp(step)})
        sent += 1
        if len(batch) == BATCH:
            assert call("POST", "/readings", {"readings": batch})["added"] == BATCH
            batch = []
        if sent % (READINGS // COUNTS) == 0:
            counted = 1 + len(counts) % LEVELS
            counts.append({"area": f"l{counted}", "cars": cars[counted], "at": stamp(step)})
            call("POST", "/counts", counts[-1], 201)
    return counts


def record_outages(end):
    """Each lane has brief outages among its readings, and an open one from their end."""
    lanes = [lane["id"] for lane in design()["lanes"]]
    for n in range(OUTAGES - len(lanes)):
        step = n * (READINGS // OUTAGES)
        outage = {"lane": lanes[n % len(lanes)], "from": stamp(step), "to": stamp(step + 400)}
        call("POST", "/outages", outage, 201)
    for lane in lanes:
        call("POST", "/outages", {"lane": lane, "from": end}, 201)


with open("tokens.txt", "w") as tokens:
    tokens.write(f"office 3 {TOKEN}\n")
log = open("server.log", "w")
server, connection = start()
try:
    call("PUT", "", design(), 201)
    counts = fill()
    if IS_FULL:
        extra = {"readings": [{"lane": "side-in", "at": stamp(0)}]}
        assert call("POST", "/readings", extra, 409)["error"] == "over_quota"
        assert call("POST", "/counts", {"cars": 0}, 409)["error"] == "over_quota"

    server.kill()
    server.wait()
    server, connection = start()

    last = counts[-1]
    for _ in range(2):  # The second is answered from the cache.
        free = {area["area"]: area["likely_free"] for area in timed("/spaces")["areas"]}
        assert free[last["area"]] == 100 - last["cars"]
    points = timed(f"/history?area={last['area']}&from={last['at']}")["points"]
    assert [point["corrected"] for point in points] == [last["cars"]]
    assert len(timed("/history?limit=10000")["points"]) == 10_000
    assert timed("/corrections?limit=10000")["corrections"]
    assert all(area["peak"]["cars"] <= area["capacity"] for area in timed("/report")["areas"])
    lanes = timed("/lanes")["lanes"]
    assert [lane["lane"] for lane in lanes if lane["verdict"] == "suspect"] == ["down1"]
    assert len(timed("/readings?limit=10000")["readings"]) == 10_000
    listed = timed("/counts?limit=10000")["counts"]

    # A correction is checked against every count, and drivers then wait for a new replay.
    before = call("GET", "/spaces")
    fullest = max(count["cars"] for count in counts)
    assert correct(design(fullest - 1), 409)["error"] == "counts_disagree"
    correct(design(120))
    free = {area["area"]: area["likely_free"] for area in timed("/spaces")["areas"]}
    assert free[last["area"]] == 120 - last["cars"]
    correct(design())
    assert timed("/spaces") == before

    # Each withdrawal calls for a new replay. It has to end even if no driver waits that long.
    call("DELETE", f"/counts/{listed[0]['id']}", status=204)
    began = time.monotonic()
    call("GET", "/spaces")
    patience = (time.monotonic() - began) / 4
    call("DELETE", f"/counts/{listed[1]['id']}", status=204)
    assert any(is_answered_within(patience) for _ in range(100)), "no impatient driver is answered"

    # However many drivers wait for it, other callers don't. A server runs 512 short requests at once.
    call("PUT", "", {"capacity": 5, "lanes": []}, 201, "small")
    crowd = [http.client.HTTPConnection("127.0.0.1", int(os.environ["PORT"])) for _ in range(800)]
    for driver in crowd:
        driver.connect()
    call("DELETE", f"/counts/{listed[2]['id']}", status=204)
    for driver in crowd:
        driver.request("GET", "/garages/big/spaces")
    time.sleep(patience / 4)
    assert call("GET", "/spaces", garage="small")["areas"][0]["likely_free"] == 5
    assert not select.select([crowd[0].sock], [], [], patience / 4)[0], "it waited for the large one"
    assert all(driver.getresponse().status == 200 for driver in crowd)

    # Nor do they wait if its history changes again and again. The last driver sees every change.
    call("PUT", "", {"capacity": 6, "lanes": []}, 200, "small")
    for n, driver in enumerate(crowd[:8]):
        call("DELETE", f"/counts/{listed[-1 - n]['id']}", status=204)
        driver.close()
        driver.request("GET", "/garages/big/spaces")
        time.sleep(patience / 16)
    assert call("GET", "/spaces", garage="small")["areas"][0]["likely_free"] == 6
    assert not select.select([crowd[4].sock], [], [], patience / 4)[0], "it waited for the changes"
    seen = [json.load(driver.getresponse()) for driver in crowd[:8]]
    assert all("areas" in reply for reply in seen) and seen[-1] == call("GET", "/spaces"), seen

    record_outages(last["at"])
    if IS_FULL:
        extra = {"lane": "side-in", "from": stamp(-2), "to": stamp(-1)}
        assert call("POST", "/outages", extra, 409)["error"] == "over_quota"
    print("With outages:")
    assert any(is_answered_within(60) for _ in range(5)), "no driver is answered"
    assert all(area["estimated"] for area in timed("/spaces")["areas"])
    assert len(timed(f"/history?from={last['at']}")["points"]) == 1_000, "there are no stand-ins"
    assert any(it["reason"] == "set_aside" for it in timed("/corrections?limit=10000")["corrections"])
    assert all(area["hours_down"] > 0 for area in timed("/report")["areas"])
    assert all(lane["verdict"] == "down" for lane in timed("/lanes")["lanes"])
    pages = [timed("/outages?limit=10000")]
    while pages[-1]["next"]:  # The store ends a large page early, as it does for the counts.
        pages.append(call("GET", f"/outages?limit=10000&cursor={pages[-1]['next']}"))
    assert sum(len(page["outages"]) for page in pages) == OUTAGES

    server.terminate()
    assert server.wait(20) == 0, "the server didn't stop cleanly"
finally:
    server.kill()
