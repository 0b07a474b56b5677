#!/usr/bin/env python3
"""A flood of samples can't shut out the polls. For 5 seconds, three processes send one sensor's
samples as fast as they can, while a display polls ten times a second."""
import json
import multiprocessing
import os
import socket
import subprocess
import time

DISPLAYS = int(os.environ["PORT"])
SENSORS = DISPLAYS + 1


def connect(port):
    client = socket.socket(socket.AF_INET, socket.SOCK_DGRAM)
    client.connect(("127.0.0.1", port))
    return client


def flood(until):
    sensor = connect(SENSORS)
    while time.time() < until:
        sample = f"SAMPLE west {time.time_ns() // 1_000_000} 270 4".encode()
        for _ in range(100):
            sensor.send(sample)


def check_polls_in_a_flood():
    until = time.time() + 5
    flooders = [
        multiprocessing.get_context("fork").Process(target=flood, args=[until], daemon=True)
        for _ in range(3)
    ]
    for flooder in flooders:
        flooder.start()

    display = connect(DISPLAYS)
    display.settimeout(10)
    slowest = 0
    while time.time() < until:
        began = time.monotonic()
        display.send(b"WIND 27")
        reply = display.recv(2000)
        slowest = max(slowest, time.monotonic() - began)
        time.sleep(0.1)

    for flooder in flooders:
        flooder.join()
        assert flooder.exitcode == 0
    assert reply.startswith(b"REPORT runway=27 ") and b"west:warming_up" in reply, reply
    assert slowest <= 2, f"a poll took {slowest:.1f} s"
    print(f"the slowest poll took {slowest * 1000:.0f} ms")


with open("airfield.json", "w") as file:
    runways = [{"name": "27", "heading": 270, "sensors": ["west"]}]
    json.dump({"runways": runways, "knots": {"max_crosswind": 15, "max_tailwind": 5}}, file)
command = [os.environ["PROGRAM"], "--config", "airfield.json"]
command += ["--sensors", f"127.0.0.1:{SENSORS}", "--displays", f"127.0.0.1:{DISPLAYS}"]
server = subprocess.Popen(command, stdout=subprocess.PIPE)
try:
    assert server.stdout.readline() == b"ready\n"
    check_polls_in_a_flood()
finally:
    server.kill()
