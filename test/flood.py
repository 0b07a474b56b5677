#!/usr/bin/env python3
"""A flood of samples can't shut out the polls. For 5 seconds, three processes send one sensor's
samples as fast as they can, while a display polls ten times a second."""
import multiprocessing
import time

from harness import SENSORS, connect, now_ms, running, write_config


def flood(until):
    sensor = connect(SENSORS)
    sensor.settimeout(None)  # A timeout would add a system call to each send.
    while time.time() < until:
        sample = f"SAMPLE west {now_ms()} 270 4".encode()
        for _ in range(100):
            sensor.send(sample)


def check_polls_in_a_flood(server):
    until = time.time() + 5
    flooders = [
        multiprocessing.get_context("fork").Process(target=flood, args=[until], daemon=True)
        for _ in range(3)
    ]
    for flooder in flooders:
        flooder.start()

    slowest = 0
    while time.time() < until:
        began = time.monotonic()
        report = server.poll("27")
        slowest = max(slowest, time.monotonic() - began)
        time.sleep(0.1)

    for flooder in flooders:
        flooder.join()
        assert flooder.exitcode == 0
    assert (report["runway"], report["sensors"]) == ("27", "west:warming_up"), report
    assert slowest <= 2, f"a poll took {slowest:.1f} s"
    print(f"the slowest poll took {slowest * 1000:.0f} ms")


write_config([("27", 270, ["west"])])
with running() as flooded:
    check_polls_in_a_flood(flooded)
