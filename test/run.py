#!/usr/bin/env python3
"""Runs the built server on real sockets: a change of runway, junk, the fastest sensor, a flood of
polls, a port that's taken, and the largest airfield, with polls and samples that come together,
and with the longest orders."""
import contextlib
import json
import os
import random
import signal
import socket
import subprocess
import time

DISPLAYS = int(os.environ["PORT"])
SENSORS, TOWER = DISPLAYS + 1, DISPLAYS + 2
LIMITS = {"max_crosswind": 15, "max_tailwind": 5, "wet_crosswind": 10, "wet_tailwind": 2}
CALM_RUNWAY = "runway-000000001"  # of the largest airfield, whose first has as much headwind


@contextlib.contextmanager
def server(runways, seconds, has_tower=False, **more):
    with open("airfield.json", "w") as file:
        json.dump({"runways": runways, "knots": LIMITS, "seconds": seconds, **more}, file)
    command = [os.environ["PROGRAM"], "--config", "airfield.json"]
    command += ["--sensors", f"127.0.0.1:{SENSORS}", "--displays", f"127.0.0.1:{DISPLAYS}"]
    if has_tower:
        command += ["--tower", f"127.0.0.1:{TOWER}", "--state", "orders"]
    process = subprocess.Popen(command, stdout=subprocess.PIPE)
    try:
        assert process.stdout.readline() == b"ready\n"
        yield process
        process.terminate()
        assert process.wait(10) == 0
    finally:
        process.kill()


def connect(port):
    client = socket.socket(socket.AF_INET, socket.SOCK_DGRAM)
    client.settimeout(10)
    client.connect(("127.0.0.1", port))
    return client


sensor, display = connect(SENSORS), connect(DISPLAYS)


def now_ms():
    return time.time_ns() // 1_000_000


def send_samples(samples):
    for name, taken, direction, speed in samples:
        sensor.send(f"SAMPLE {name} {taken} {direction} {speed}".encode())
    for sample in samples:
        reply = sensor.recv(2000)
        assert reply == b"OK\n", (sample, reply)


def poll(runway, tag="t"):
    display.send(f"WIND {runway} {tag}".encode())
    return read_report()


def read_report():
    reply = display.recv(2000)
    assert reply.startswith(b"REPORT ") and len(reply) <= 1200, reply
    return dict(field.split("=") for field in reply.decode().split()[1:])


def check_a_change_of_runway():
    def blow(direction, speed):
        send_samples([("west", now_ms(), direction, speed)])
        time.sleep(0.2)

    runways = [
        {"name": "18", "heading": 180, "sensors": ["west"]},
        {"name": "36", "heading": 360, "sensors": ["west"]},
    ]
    with server(runways, {"stale": 4, "warm_up": 0.1}):
        assert poll("36")["wind"] == "unavailable"
        blow(350, 4)
        blow(10, 4)
        report = poll("36")
        assert (report["wind"], report["headwind"], report["advice"]) == ("360", "3.9", "use:36")
        blow(180, 4)
        assert poll("36")["advice"] == "use:36"
        blow(180, 6)
        report = poll("36")
        assert (report["limits"], report["advice"]) == ("beyond", "use:18")

        rng = random.Random(1)
        for size in [0, 1, 200, 256, 257, 60_000]:
            for port in [SENSORS, DISPLAYS]:
                with connect(port) as stranger:
                    for prefix in [b"", b"WIND ", b"SAMPLE west "]:
                        stranger.send(prefix + rng.randbytes(size))
            time.sleep(0.05)

        time.sleep(4)
        report = poll("18")
        assert (report["wind"], report["advice"]) == ("unavailable", "unavailable")


def check_the_fastest_sensor():
    """Samples exactly 100 ms apart all count. Simulated clocks don't tick between two readings."""
    with server([{"name": "36", "heading": 360, "sensors": ["west"]}], {"stale": 120}):
        first = now_ms() - 60_000
        for i in range(600):
            send_samples([("west", first + i * 100, i % 7, 1 + i % 2)])
        sensor.send(f"SAMPLE west {first + 599 * 100 + 99} 180 30".encode())
        assert sensor.recv(2000) == b"ERROR too_soon\n"
        assert poll("36")["samples"] == "600"


def check_a_flood_of_polls():
    """One machine's flood doesn't use up another's polls. Simulated clients share an address."""
    with server([{"name": "36", "heading": 360, "sensors": ["west"]}], {}):
        with socket.socket(socket.AF_INET, socket.SOCK_DGRAM) as flooder:
            flooder.bind(("127.0.0.2", 0))
            for _ in range(30):
                for _ in range(50):  # few enough to fit in a socket's buffer
                    flooder.sendto(b"WIND 36", ("127.0.0.1", DISPLAYS))
                assert poll("36")["wind"] == "unavailable"


def check_a_port_that_is_taken():
    with server([{"name": "36", "heading": 360, "sensors": ["west"]}], {}) as first:
        second = subprocess.run(first.args, capture_output=True, timeout=10)
        assert (second.returncode, second.stdout) == (1, b""), second


@contextlib.contextmanager
def paused(process):
    """What's sent meanwhile is all waiting when the server resumes, on a machine of any speed."""
    process.send_signal(signal.SIGSTOP)
    os.waitpid(process.pid, os.WUNTRACED)
    yield
    process.send_signal(signal.SIGCONT)


def check_a_gust_among_polls(process, names, runways):
    """A display polls every runway at once, just as every sensor reports and one has a gust."""
    time.sleep(0.2)  # or a sample would be too soon
    with connect(SENSORS) as sensors, paused(process):
        for runway in runways:
            display.send(f"WIND {runway['name']}".encode())
        for name in names:
            sensors.send(f"SAMPLE {name} {now_ms()} 90 {40 if name == names[-31] else 1}".encode())
    advice = [read_report()["advice"] for _ in runways]
    assert f"use:{CALM_RUNWAY}" not in advice[1:], advice


def check_that_samples_wait_for_one_poll_at_most(process, names, runways):
    """All of a burst comes from one socket, so its replies show the order of the server's work."""
    rng = random.Random(1)
    with socket.socket(socket.AF_INET, socket.SOCK_DGRAM) as client:
        client.settimeout(10)
        client.setsockopt(socket.SOL_SOCKET, socket.SO_RCVBUF, 1 << 20)
        for _ in range(10):
            time.sleep(0.2)  # or a sample would be too soon
            senders = rng.sample(names, rng.randint(1, len(names)))
            polled = rng.sample(runways, rng.randint(2, 6))
            burst = [(f"SAMPLE {name} {now_ms()} 0 1", SENSORS) for name in senders]
            burst += [(f"WIND {runway['name']}", DISPLAYS) for runway in polled]
            rng.shuffle(burst)
            with paused(process):
                for datagram, port in burst:
                    client.sendto(datagram.encode(), ("127.0.0.1", port))

            replies = [client.recv(2000).split()[0] for _ in burst]
            assert replies[: len(senders) + 1].count(b"OK") == len(senders), replies
            assert replies.count(b"REPORT") == len(polled), replies


def check_the_longest_orders(runways):
    """Every runway is made wet, and then closed, with as many in each order as will fit."""
    names = [runway["name"] for runway in runways]
    orders = [f"USE {names[0]}"]
    for verb in ["WET", "CLOSE"]:
        orders += [f"{verb} {' '.join(names[at : at + 13])}" for at in range(0, len(names), 13)]

    slowest = 0
    with connect(TOWER) as tower:
        for number, order in enumerate(orders, 1):
            began = time.monotonic()
            tower.send(f"ORDER {number:09} {order}".ljust(256).encode())
            assert tower.recv(2000) == f"OK order={number}\n".encode()
            slowest = max(slowest, time.monotonic() - began)
            report = poll(names[-1], tag="x" * 16)
    assert (report["status"], report["surface"], report["advice"]) == ("closed", "wet", "no_runway")
    print(f"the slowest order took {slowest * 1000:.0f} ms")


def check_the_largest_airfield():
    """Every runway has the most sensors, and each of those has a nearly full window."""
    names = [f"sensor-{i:09}" for i in range(32 * 8)]
    runways = [
        {"name": f"runway-{i:09}", "heading": i * 11, "sensors": names[i::32]} for i in range(32)
    ]
    seconds = {"window": 600, "stale": 600}
    with server(runways, seconds, has_tower=True, calm_runway=CALM_RUNWAY) as process:
        first = now_ms() - 590_000
        for i in range(5300):
            samples = [(name, first + i * 110, i % 7, 1 + i % 2) for name in names]
            for at in range(0, len(samples), 64):  # few enough to fit in a socket's buffer
                send_samples(samples[at : at + 64])

        began = time.monotonic()
        for runway in runways:
            report = poll(runway["name"], tag="x" * 16)
            assert (report["wind"], report["advice"]) == ("003", f"use:{CALM_RUNWAY}"), report
        print(f"{report['samples']} samples: {(time.monotonic() - began) / 32 * 1000:.0f} ms a poll")

        check_that_samples_wait_for_one_poll_at_most(process, names, runways)
        check_a_gust_among_polls(process, names, runways)
        check_the_longest_orders(runways)


check_a_change_of_runway()
check_the_fastest_sensor()
check_a_flood_of_polls()
check_a_port_that_is_taken()
check_the_largest_airfield()
