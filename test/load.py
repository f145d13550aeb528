#!/usr/bin/env python3
"""Drives the built server over real sockets, at the largest sizes that its limits allow."""
import json
import math
import os
import random
import socket
import subprocess
import time

STATIONS = [f"station-{i:08}" for i in range(64)]
MAX_MOBILE = 12
MAX_STOPS = 4
MAX_BEARINGS = 600
MAX_FREQUENCIES = 256
MAX_STATIONS_FOR_STRAY = 16
BUSY = 146_565_000
FREQUENCIES = range(BUSY, BUSY + MAX_FREQUENCIES)
TURNED = STATIONS[5]
TOKEN = "-0123456789abcdef"
BATCH = 32  # few enough that no socket's buffer overflows


def place(tenths, reach):
    """The place that's `reach` degrees from 0N 0E, and sees it at this bearing."""
    radians = math.radians(tenths / 10)
    # Here a degree north is the shorter.
    return -reach * math.cos(radians) / 0.9933, -reach * math.sin(radians)


def write_stations(mobile):
    """Puts the fixed stations on a ring around 0N 0E, and returns their bearings to its center."""
    listings, bearings = [], {}
    for i, name in enumerate(STATIONS):
        if name in mobile:
            listings.append({"name": name, "mobile": True})
            continue
        tenths = i * 56
        latitude, longitude = place(tenths, 0.1)
        listings.append({"name": name, "latitude": latitude, "longitude": longitude})
        bearings[name] = tenths
    with open("stations.json", "w") as file:
        json.dump({"stations": listings}, file)
    return bearings


def connect():
    client = socket.socket(socket.AF_INET, socket.SOCK_DGRAM)
    client.setsockopt(socket.SOL_SOCKET, socket.SO_RCVBUF, 4 << 20)
    client.settimeout(30)
    client.connect(("127.0.0.1", int(os.environ["PORT"])))
    return client


def exchange(client, requests):
    replies = []
    for start in range(0, len(requests), BATCH):
        batch = requests[start:start + BATCH]
        for verb, sender, arguments in batch:
            client.send(f"{verb} {sender} {sender}{TOKEN} {arguments}".encode())
        replies += [client.recv(4096).decode() for _ in batch]
    return replies


def expect_ok(what, client, requests):
    began = time.monotonic()
    for reply in exchange(client, requests):
        assert reply.startswith("ok "), reply
    print(f"{what}: {len(requests)} in {time.monotonic() - began:.3f} s")


def fields(reply):
    assert reply.startswith("fix "), reply
    return dict(word.split("=") for word in reply.split()[2:])


def lines(reply):
    return {name: int(tenths) for name, tenths in
            (line.split(":") for line in fields(reply)["lines"].split(","))}


def query_all(client, frequencies=FREQUENCIES):
    return exchange(client, [("query", "map", frequency) for frequency in frequencies])


def fill_every_track(client, bearings, now):
    expect_ok("full tracks on one frequency", client, [
        ("bearing", name, f"{BUSY} {now - MAX_BEARINGS + i} {bearings[name]} 0")
        for i in range(MAX_BEARINGS) for name in STATIONS])
    expect_ok("every station on all its frequencies", client, [
        ("bearing", name, f"{frequency} {now} {bearings[name]} 0")
        for frequency in FREQUENCIES for name in STATIONS])
    [reply] = exchange(client, [("bearing", STATIONS[0], f"1 {now} 0 0")])
    assert reply == f"refused bearing 1 {now} too-many-frequencies\n", reply


def recalibrate_watched_fixes(client, bearings, now):
    watcher = connect()
    for reply in exchange(watcher, [("watch", "map", frequency) for frequency in FREQUENCIES]):
        assert lines(reply) == bearings, reply
        assert abs(float(fields(reply)["lat"])) < 1e-4 and abs(float(fields(reply)["lon"])) < 1e-4

    expect_ok("a recalibration of 256 fixes", client, [("recalibrate", TURNED, f"1 {now} 100")])
    expected = {**bearings, TURNED: bearings[TURNED] + 100}
    assert lines(watcher.recv(4096).decode()) == expected
    for reply in query_all(client):
        assert lines(reply) == expected, reply


# TURNED has recalibrated once before the others do.
NUMBERS_ONCE_TURNED_AWAY = {name: 2 if name == TURNED else 1 for name in STATIONS}


def turn_every_station_away(client, _bearings, now):
    """The slowest fix to work out is one whose stations are left out one at a time."""
    expect_ok("every station turned away", client, [
        ("recalibrate", name, f"{number} {now} 1800")
        for name, number in NUMBERS_ONCE_TURNED_AWAY.items()])
    assert query_all(client, [BUSY])[0].startswith("nofix ")


def point_every_station_at_random(client, _bearings, now):
    """The fit takes longest to settle when the stations point at random. Some two of them cross."""
    chance = random.Random(7)
    scattered = FREQUENCIES[1:33]
    expect_ok("stations that point at random", client, [
        ("bearing", name, f"{frequency} {now} {chance.randrange(3600)} {number}")
        for frequency in scattered for name, number in NUMBERS_ONCE_TURNED_AWAY.items()])
    expect_ok("a recalibration of their fixes", client, [("recalibrate", TURNED, f"3 {now} 200")])
    for reply in query_all(client, scattered):
        assert len(lines(reply)) >= 2, reply

    began = time.monotonic()
    replies = exchange(client, [("recalibrate", TURNED, f"next {now} -100")] * 2)
    assert replies == [f"ok recalibrate next {now} 4\n"] * 2, replies
    print(f"a next for those fixes, and its repeat: {time.monotonic() - began:.3f} s")


def send_every_correction_at_one_time(client, bearings, now):
    """The server remembers the most when every correction has the same time."""
    corrections = range(-3599, 3600)

    expect_ok("a bearing from every station", client, [
        ("bearing", name, f"{BUSY} {now} {bearings[name]} 0") for name in STATIONS])
    for what in ["every correction at one time", "their repeats"]:
        began = time.monotonic()
        replies = exchange(client, [
            ("recalibrate", TURNED, f"next {now} {correction}") for correction in corrections])
        for number, reply in enumerate(replies, start=1):
            assert reply == f"ok recalibrate next {now} {number}\n", reply
        print(f"{what}: {len(replies)} in {time.monotonic() - began:.3f} s")

        # Together they add up to nothing.
        assert lines(query_all(client, [BUSY])[0]) == bearings

    number = len(corrections) + 1
    replies = exchange(client, [
        ("recalibrate", TURNED, f"{number} {now} {correction}") for correction in corrections])
    assert set(replies) == {f"refused recalibrate {number} already-applied\n"}, set(replies)


def search_for_stray_lines(client, bearings, now):
    """The search for a lone stray fits the rest again for each of up to 16 lines."""
    names = STATIONS[::len(STATIONS) // MAX_STATIONS_FOR_STRAY]

    expect_ok("16 stations that agree", client, [
        ("bearing", name, f"{frequency} {now} {bearings[name]} 0")
        for frequency in FREQUENCIES for name in names])
    expect_ok("one of them turned astray", client, [("recalibrate", names[0], f"1 {now} 300")])
    for reply in query_all(client):
        assert lines(reply) == {name: bearings[name] for name in names[1:]}, reply

    chance = random.Random(7)
    expect_ok("the other 15 at random", client, [
        ("bearing", name, f"{frequency} {now} {chance.randrange(3600)} 0")
        for frequency in FREQUENCIES for name in names[1:]])
    expect_ok("a recalibration of those fixes", client, [("recalibrate", names[0], f"2 {now} 100")])


CARS = STATIONS[:MAX_MOBILE]

# Each car's stops are on a smaller ring, oldest first. Each is a bearing and where it's taken.
STOPS = {name: [(tenths, "{:.6f}/{:.6f}".format(*place(tenths, 0.02)))
                for tenths in range(35 + i * 70, 3600, 3600 // MAX_STOPS)]
         for i, name in enumerate(CARS)}


def visits(frequency, now, count, angle_for=lambda tenths: tenths):
    """Each car goes round its stops until it has reported `count` bearings."""
    return [("bearing", name,
             f"{frequency} {now - count + i} {angle_for(tenths)} 0 {start.replace('/', ' ')}")
            for i in range(count) for name in CARS
            for tenths, start in [STOPS[name][i % MAX_STOPS]]]


def listing(cars, bearings):
    return ",".join(
        [f"{name}:{tenths}@{start}" for name in cars for tenths, start in reversed(STOPS[name])]
        + [f"{name}:{tenths}" for name, tenths in bearings.items()])


def serve_the_longest_fixes(client, bearings, now):
    """The longest fix has four lines from each of 12 cars, and one from each of 52 others."""
    expect_ok("full mobile tracks on one frequency", client, visits(BUSY, now, MAX_BEARINGS))
    expect_ok("100 lines on every frequency", client, [
        request for frequency in FREQUENCIES for request in visits(frequency, now, MAX_STOPS)
        + [("bearing", name, f"{frequency} {now} {bearings[name]} 0") for name in bearings]])
    for number, correction in [(1, 100), (2, -100)]:
        expect_ok("a car's recalibration of those fixes", client, [
            ("recalibrate", CARS[5], f"{number} {now} {correction}")])
    for reply in query_all(client):
        assert reply.endswith(f" lines={listing(CARS, bearings)}\n"), reply


def search_for_stray_cars(client, bearings, now):
    """At worst, the rest are fitted again for each of 52 lines, and then for each of 12 cars."""
    fixed = dict(list(bearings.items())[:MAX_STATIONS_FOR_STRAY - MAX_MOBILE])

    expect_ok("52 lines that agree", client, [
        request for frequency in FREQUENCIES for request in visits(frequency, now, MAX_STOPS)
        + [("bearing", name, f"{frequency} {now} {fixed[name]} 0") for name in fixed]])
    twisted = CARS[0]
    expect_ok("one car twisted", client, [("recalibrate", twisted, f"1 {now} 300")])
    for reply in query_all(client):
        assert fields(reply)["lines"] == listing(CARS[1:], fixed), reply

    chance = random.Random(7)
    scattered = FREQUENCIES[:32]
    expect_ok("every car at random", client, [
        request for frequency in scattered
        for request in visits(frequency, now, MAX_STOPS, lambda _: chance.randrange(3600))])
    expect_ok("a recalibration of those fixes", client, [("recalibrate", twisted, f"2 {now} 100")])
    for reply in query_all(client, scattered):
        assert len({line.split(":")[0] for line in fields(reply)["lines"].split(",")}) >= 2, reply


def run_on_new_server(*scenarios, mobile=()):
    """Each scenario finds the server as the one before left it. They all have the same `now`."""
    bearings = write_stations(mobile)
    tokens = ",".join(f"{name}:{name}{TOKEN}" for name in STATIONS + ["map"])
    command = [os.environ["PROGRAM"], "--listen", f"127.0.0.1:{os.environ['PORT']}",
               "--stations", "stations.json", "--window", "1h"]
    with open("server.log", "w") as log:
        server = subprocess.Popen(
            command, env={**os.environ, "TOKENS": tokens}, stdout=subprocess.PIPE, stderr=log)
    try:
        assert server.stdout.readline().startswith(b"listening on ")
        client, now = connect(), int(time.time() * 1000)
        for scenario in scenarios:
            scenario(client, bearings, now)
        server.terminate()
        assert server.wait(10) == 0
    finally:
        server.kill()


run_on_new_server(
    fill_every_track, recalibrate_watched_fixes, turn_every_station_away,
    point_every_station_at_random)
run_on_new_server(send_every_correction_at_one_time)
run_on_new_server(search_for_stray_lines)
run_on_new_server(serve_the_longest_fixes, mobile=CARS)
run_on_new_server(search_for_stray_cars, mobile=CARS)
