#!/usr/bin/env python3
"""Plays a season through the built server, kills it, and compares its tables and a head-to-head with
ones that are worked out here by vectors. Then it sends the largest forecast and a track of nearly
1 MiB.

To time a larger season, pass the numbers of storms (two or more), rounds in each, and
models (two or more)."""
import http.client
import itertools
import json
import math
import os
import random
import subprocess
import sys
import time
from datetime import datetime, timedelta, timezone
from fractions import Fraction

STORMS, ROUNDS, MODELS = map(int, sys.argv[1:]) if sys.argv[1:] else (6, 12, 5)
RANGES = sorted([*range(6, 121, 6), 3, 7, 21, 63])
# Fixes are six hours apart, so these leave gaps of 12, 18 and 30 hours.
UNPOSTED = [18, 48, 54, 102, 108, 114, 120]
STALLED = [30, 36, 72]  # These fixes are about 2 to 8 km from the ones before.
RADIUS_KM = 6371
STUDENT_T = {5: 2.776, 6: 2.571, 31: 2.042}  # by the number of storms
rng = random.Random(1)


def start_server():
    settings = dict(os.environ, ADMIN_NAME="root", ADMIN_PASSWORD="root password")
    server = subprocess.Popen([os.environ["PROGRAM"]], env=settings, stdout=subprocess.PIPE)
    assert server.stdout.readline(), "the server didn't start"
    return server


def call(token, method, path, body=None):
    connection = http.client.HTTPConnection("127.0.0.1", int(os.environ["PORT"]), timeout=60)
    headers = {"content-type": "application/json"}
    if token:
        headers["authorization"] = f"Bearer {token}"
    connection.request(method, path, body and json.dumps(body), headers)
    reply = connection.getresponse()
    text = reply.read()
    connection.close()
    assert reply.status < 300, (method, path, reply.status, text)
    return json.loads(text)


def timed_get(token, path):
    began = time.monotonic()
    reply = call(token, "GET", path)
    print(f"GET {path}: {time.monotonic() - began:.2f} s")
    return reply


def at_hour(hour):
    return (datetime(2025, 9, 1) + timedelta(hours=hour)).isoformat() + "Z"


def set_cutoff(token, storm, hour, seconds):
    cutoff = datetime.now(timezone.utc) + timedelta(seconds=seconds)
    call(token, "PUT", f"/storms/{storm}/rounds/{at_hour(hour)}", {"cutoff": cutoff.isoformat()})


def fix(lat, lon, wind):
    return {"lat": round(lat, 4), "lon": round((lon + 180) % 360 - 180, 4), "wind_kt": round(wind)}


def vector(place):
    lat, lon = math.radians(place["lat"]), math.radians(place["lon"])
    return (math.cos(lat) * math.cos(lon), math.cos(lat) * math.sin(lon), math.sin(lat))


def dot(a, b):
    return sum(x * y for x, y in zip(a, b))


def cross(a, b):
    return tuple(a[i - 2] * b[i - 1] - a[i - 1] * b[i - 2] for i in range(3))


def angle(a, b):
    return math.atan2(math.hypot(*cross(a, b)), dot(a, b))


def observed(track, hour):
    """Returns the posted fix, or a filled-in one, or None."""
    if hour in track:
        return track[hour]
    before = max((near for near in range(hour - 12, hour) if near in track), default=None)
    after = min((near for near in range(hour, hour + 12) if near in track), default=None)
    if before is None or after is None or after - before > 12:
        return None
    filled = {}
    for name, scale in [("lat", 10_000), ("lon", 10_000), ("wind_kt", 10)]:
        change = track[after][name] - track[before][name]
        units = round(scale * (math.remainder(change, 360) if name == "lon" else change))
        filled[name] = track[before][name] + round(Fraction(units * (hour - before), after - before)) / scale
    return filled


def motion_start(track, hour):
    return next(earlier for earlier in itertools.count(hour - 6, -1) if earlier in track)


def axes(track, hour):
    """Returns the unit vectors that point up, ahead and to the right of the storm."""
    up = vector(observed(track, hour))
    right = cross(up, vector(track[motion_start(track, hour)]))
    right = tuple(x / math.hypot(*right) for x in right)
    return up, cross(up, right), right


def has_direction(track, hour):
    earlier = motion_start(track, hour)
    return hour - earlier <= 24 and angle(vector(observed(track, hour)), vector(track[earlier])) * RADIUS_KM >= 5


def miss(track, hour, place, wind):
    up, ahead, right = axes(track, hour)
    km, side = angle(up, place) * RADIUS_KM, math.atan2(dot(place, right), dot(place, ahead))
    parts = (km * math.cos(side), km * math.sin(side)) if has_direction(track, hour) else (None, None)
    return km, *parts, wind - observed(track, hour)["wind_kt"]


def baseline_miss(track, start, hours):
    up, ahead, _ = axes(track, start)
    earlier = motion_start(track, start)
    turn = angle(up, vector(track[earlier])) * hours / (start - earlier)
    place = tuple(u * math.cos(turn) + a * math.sin(turn) for u, a in zip(up, ahead))
    return miss(track, start + hours, place, track[start]["wind_kt"])


def check_means(got, misses):
    for i, (name, unit) in enumerate([("track", "km"), ("along", "km"), ("cross", "km"), ("wind", "kt")]):
        errors = [m[i] for m in misses if m[i] is not None]
        expected = {f"{name}_{unit}": sum(map(abs, errors)) / len(errors)}
        if name != "track":
            expected[f"{name}_bias_{unit}"] = sum(errors) / len(errors)
        for key, mean in expected.items():
            # The server keeps a position to about 10 m, and rounds a wind's mean to 0.1 kt.
            assert abs(got[key] - mean) <= (0.01 if unit == "km" else 0.0501), (key, got, mean)


def check_lead(got, differences, tolerance):
    """`differences` has a list of them for each storm."""
    every = [difference for storm in differences for difference in storm]
    mean, storms = sum(every) / len(every), len(differences)
    assert abs(got["difference"] - mean) <= tolerance, (got, mean)
    assert got["won"] + got["lost"] + got["tied"] == len(every)
    worst = sorted((difference for difference in every if difference > 0), reverse=True)[:3]
    assert len(got["worst"]) == len(worst)
    assert all(abs(loss["difference"] - size) <= tolerance for loss, size in zip(got["worst"], worst))
    if storms < 5:
        assert got["margin"] is None
    elif storms in STUDENT_T or storms > 30:
        squares = sum((sum(storm) - len(storm) * mean) ** 2 for storm in differences)
        margin = STUDENT_T[min(storms, 31)] * math.sqrt(storms / (storms - 1) * squares) / len(every)
        assert abs(got["margin"] - margin) <= tolerance, (got, margin)


def check_head_to_head(team, pairs):
    ranges = timed_get(team, "/head-to-head?model=m1&against=m0")["ranges"]
    assert [got["hours"] for got in ranges] == list(RANGES)
    for got in ranges:
        by_storm = pairs[got["hours"]]
        assert [(storm["storm"], storm["cases"]) for storm in got["storms"]] == [
            (storm, len(by_storm[storm])) for storm in sorted(by_storm)
        ]
        for name, i, tolerance in [("track_km", 0, 0.01), ("wind_kt", 3, 0.0501)]:
            differences = [[abs(a[i]) - abs(b[i]) for a, b in cases] for cases in by_storm.values()]
            check_lead(got[name], differences, tolerance)


def can_score(track, start, hours):
    return start in track and observed(track, start + hours) is not None


def play_storm(root, team, storm, cases, pairs):
    """Adds the storm's scorable cases to `cases`, and the misses that m1 and m0 share to
    `pairs`. Returns the observed track."""
    call(root, "POST", "/storms", {"id": storm, "name": storm})
    lat, lon, actual = rng.uniform(-30, 30), rng.uniform(165, 179), {}
    for hour in range(-6, 6 * ROUNDS + 120, 6):  # Each storm crosses the date line.
        pace = 0.05 if hour in STALLED else 1
        lat, lon = lat + pace * rng.uniform(-0.4, 0.8), lon + pace * rng.uniform(0.3, 1.2)
        actual[hour] = fix(lat, lon, rng.uniform(30, 140))
    track = {hour: seen for hour, seen in actual.items() if hour not in UNPOSTED}

    for start in range(0, 6 * ROUNDS, 6):
        set_cutoff(root, storm, start, 3600)
        misses = {hours: {} for hours in RANGES}
        for number in range(MODELS):
            points, wind = [], 80 + number
            for hours in RANGES:
                if rng.random() < 0.2 / MODELS:
                    continue
                seen = actual[start + hours // 6 * 6]
                guess = fix(seen["lat"] + rng.gauss(0, 1), seen["lon"] + rng.gauss(-number / 9, 1), wind)
                points.append(dict(guess, hours=hours))
                if can_score(track, start, hours):
                    misses[hours][f"m{number}"] = miss(track, start + hours, vector(guess), wind)
            path = f"/storms/{storm}/rounds/{at_hour(start)}/forecasts/m{number}"
            call(team, "PUT", path, {"points": points})
        if storm == "s0":
            call(team, "PUT", f"/storms/s0/rounds/{at_hour(start)}/forecasts/guest", {"points": points})
        set_cutoff(root, storm, start, 3)
        for hours in RANGES:
            if storm == "s0" and f"m{MODELS - 1}" in misses[hours]:
                misses[hours]["guest"] = misses[hours][f"m{MODELS - 1}"]
            if misses[hours]:
                case = dict(misses[hours], baseline=baseline_miss(track, start, hours))
                cases[hours].setdefault(storm, []).append(case)
            if "m0" in misses[hours] and "m1" in misses[hours]:
                pairs[hours].setdefault(storm, []).append((misses[hours]["m1"], misses[hours]["m0"]))
    return track


def short_storms(model, by_storm):
    return sorted(storm for storm, cases in by_storm.items() if 2 * sum(model in case for case in cases) <= len(cases))


def post_track(root, storm, track):
    fixes = [dict(seen, time=at_hour(hour)) for hour, seen in track.items()]
    call(root, "PUT", f"/storms/{storm}/track", {"fixes": fixes})


def check_largest_inputs(root, team):
    call(root, "POST", "/storms", {"id": "long", "name": "n" * 200})
    set_cutoff(root, "long", 0, 3600)
    path = f"/storms/long/rounds/{at_hour(0)}/forecasts"
    points = [dict(fix(10, hours / 2, 500), hours=hours) for hours in range(1, 721)]
    for number in range(MODELS):
        call(team, "PUT", f"{path}/m{number}", {"points": points})
    set_cutoff(root, "long", 0, 3)
    time.sleep(3.1)
    for gap in [1, 12]:
        post_track(root, "long", {hour: fix(11, hour / 2, 0) for hour in range(720 - 12_720 * gap, 721, gap)})
        shown = timed_get(team, path)["items"][0]["points"]
        assert all("miss" in point for point in shown)
        assert ["filled_in" in point for point in shown] == [hours % gap != 0 for hours in range(1, 721)]
        assert [table["cases"] for table in timed_get(team, "/tables?storm=long")["tables"]] == [1] * 720
        ranges = timed_get(team, "/head-to-head?model=m0&against=m1&storm=long")["ranges"]
        assert [got["track_km"]["tied"] for got in ranges] == [1] * 720


server = start_server()
try:
    root = call(None, "POST", "/login", {"name": "root", "password": "root password"})["token"]
    joined = call(None, "POST", "/join", {"name": "ann", "password": "a long password"})
    team = joined["token"]
    call(root, "PUT", f"/members/{joined['id']}/role", {"role": "team"})
    for number in range(MODELS):
        call(team, "POST", "/models", {"id": f"m{number}"})
    call(team, "POST", "/models", {"id": "guest"})  # It enters only the first storm.

    cases = {hours: {} for hours in RANGES}
    pairs = {hours: {} for hours in RANGES}
    tracks = {f"s{n}": play_storm(root, team, f"s{n}", cases, pairs) for n in range(STORMS)}
    time.sleep(3.1)
    for storm, track in tracks.items():
        post_track(root, storm, track)

    server.kill()
    server.wait()
    server = start_server()
    tables = timed_get(team, "/tables")["tables"]
    assert [table["hours"] for table in tables] == list(RANGES)
    for table in tables:
        by_storm = cases[table["hours"]]
        short = {model: short_storms(model, by_storm) for model in ["guest", *(f"m{n}" for n in range(MODELS))]}
        assert table["left_out"] == {model: storms for model, storms in short.items() if storms}
        compared = [model for model, storms in short.items() if not storms]
        shared = [case for storm in by_storm.values() for case in storm if all(model in case for model in compared)]
        scorable = STORMS * sum(can_score(tracks["s0"], 6 * n, table["hours"]) for n in range(ROUNDS))
        assert table["cases"] == len(shared) == scorable - table["cases_skipped"]
        assert table["cases_unobserved"] == STORMS * ROUNDS - scorable
        assert table["cases_with_direction"] == sum(case["baseline"][1] is not None for case in shared)
        check_means(table["baseline"], [case["baseline"] for case in shared])
        for row in table["rows"]:
            check_means(row["means"], [case[row["model"]] for case in shared])
        means = [row["means"]["track_km"] for row in table["rows"]]
        assert len(means) == len(compared) and means == sorted(means)

    check_head_to_head(team, pairs)
    check_largest_inputs(root, team)
    server.terminate()
    assert server.wait(30) == 0, "the server didn't stop cleanly"
finally:
    server.kill()
