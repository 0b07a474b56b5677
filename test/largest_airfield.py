#!/usr/bin/env python3
"""Runs the largest airfield: every runway has the most sensors, and each of those has a nearly full
window. Filling those is slow, so the checks share one server, and run in turn."""
import contextlib
import os
import random
import signal
import socket
import time

from harness import DISPLAYS, LOCALHOST, SENSORS
from harness import ask, connect, now_ms, receive, running, udp_socket, write_config

SENSOR_NAMES = [f"sensor-{i:09}" for i in range(32 * 8)]
RUNWAY_NAMES = [f"runway-{i:09}" for i in range(32)]
CALM_RUNWAY = RUNWAY_NAMES[1]  # The first has as much headwind.
LONGEST_TAG = "x" * 16


@contextlib.contextmanager
def paused(process):
    """What's sent meanwhile is all waiting when the server resumes, on a machine of any speed."""
    process.send_signal(signal.SIGSTOP)
    os.waitpid(process.pid, os.WUNTRACED)
    yield
    process.send_signal(signal.SIGCONT)


def fill_the_windows(server):
    first = now_ms() - 590_000
    for i in range(5300):
        samples = [(name, first + i * 110, i % 7, 1 + i % 2) for name in SENSOR_NAMES]
        for at in range(0, len(samples), 64):  # few enough to fit in a socket's buffer
            server.send_samples(samples[at : at + 64])


def check_every_report(server):
    began = time.monotonic()
    for runway in RUNWAY_NAMES:
        report = server.poll(runway, LONGEST_TAG)
        assert (report["wind"], report["advice"]) == ("003", f"use:{CALM_RUNWAY}"), report
    print(f"{report['samples']} samples: {(time.monotonic() - began) / 32 * 1000:.0f} ms a poll")


def check_that_samples_wait_for_one_poll_at_most(server):
    """All of a burst comes from one socket, so its replies show the order of the server's work."""
    rng = random.Random(1)
    with udp_socket() as client:
        client.setsockopt(socket.SOL_SOCKET, socket.SO_RCVBUF, 1 << 20)
        for _ in range(10):
            time.sleep(0.2)  # or a sample would be too soon
            senders = rng.sample(SENSOR_NAMES, rng.randint(1, len(SENSOR_NAMES)))
            polled = rng.sample(RUNWAY_NAMES, rng.randint(2, 6))
            burst = [(f"SAMPLE {name} {now_ms()} 0 1", SENSORS) for name in senders]
            burst += [(f"WIND {runway}", DISPLAYS) for runway in polled]
            rng.shuffle(burst)
            with paused(server.process):
                for datagram, port in burst:
                    client.sendto(datagram.encode(), (LOCALHOST, port))

            replies = [receive(client).split()[0] for _ in burst]
            assert replies[: len(senders) + 1].count("OK") == len(senders), replies
            assert replies.count("REPORT") == len(polled), replies


def check_a_gust_among_polls(server):
    """A display polls every runway at once, just as every sensor reports and one has a gust."""
    time.sleep(0.2)  # or a sample would be too soon
    with connect(SENSORS) as sensors, paused(server.process):
        for runway in RUNWAY_NAMES:
            server.display.send(f"WIND {runway}".encode())
        for name in SENSOR_NAMES:
            speed = 40 if name == SENSOR_NAMES[-31] else 1
            sensors.send(f"SAMPLE {name} {now_ms()} 90 {speed}".encode())
    advice = [server.read_report()["advice"] for _ in RUNWAY_NAMES]
    assert f"use:{CALM_RUNWAY}" not in advice[1:], advice


def check_the_longest_orders(server):
    """Every runway is made wet, and then closed, with as many in each order as will fit."""
    orders = [f"USE {RUNWAY_NAMES[0]}"]
    for verb in ["WET", "CLOSE"]:
        orders += [f"{verb} {' '.join(RUNWAY_NAMES[at : at + 13])}" for at in range(0, 32, 13)]

    slowest = 0
    for number, order in enumerate(orders, 1):
        began = time.monotonic()
        assert ask(server.tower, f"ORDER {number:09} {order}".ljust(256)) == f"OK order={number}\n"
        slowest = max(slowest, time.monotonic() - began)
        report = server.poll(RUNWAY_NAMES[-1], LONGEST_TAG)
    assert (report["status"], report["surface"], report["advice"]) == ("closed", "wet", "no_runway")
    print(f"the slowest order took {slowest * 1000:.0f} ms")


write_config(
    [(name, i * 11, SENSOR_NAMES[i::32]) for i, name in enumerate(RUNWAY_NAMES)],
    knots={"wet_crosswind": 10, "wet_tailwind": 2},
    seconds={"window": 600, "stale": 600},
    calm_runway=CALM_RUNWAY,
)
with running(state="orders") as largest:
    fill_the_windows(largest)
    check_every_report(largest)
    check_that_samples_wait_for_one_poll_at_most(largest)
    check_a_gust_among_polls(largest)
    check_the_longest_orders(largest)
