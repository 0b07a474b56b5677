#!/usr/bin/env python3
"""Quick checks of the built server on real sockets: a change of runway, junk, the fastest sensor, a
flood of polls, and a port that's taken."""
import random
import time

from harness import DISPLAYS, LOCALHOST, SENSORS
from harness import ask, connect, expect_failed_start, now_ms, running, udp_socket, write_config

ONE_RUNWAY = [("36", 360, ["west"])]


def check_a_change_of_runway():
    write_config([("18", 180, ["west"]), *ONE_RUNWAY], seconds={"stale": 4, "warm_up": 0.1})
    with running() as server:

        def blow(direction, speed):
            server.send_samples([("west", now_ms(), direction, speed)])
            time.sleep(0.2)

        assert server.poll("36")["wind"] == "unavailable"
        blow(350, 4)
        blow(10, 4)
        report = server.poll("36")
        assert (report["wind"], report["headwind"], report["advice"]) == ("360", "3.9", "use:36")
        blow(180, 4)
        assert server.poll("36")["advice"] == "use:36"
        blow(180, 6)
        report = server.poll("36")
        assert (report["limits"], report["advice"]) == ("beyond", "use:18")

        send_junk()
        time.sleep(4)
        report = server.poll("18")
        assert (report["wind"], report["advice"]) == ("unavailable", "unavailable")


def send_junk():
    rng = random.Random(1)
    for size in [0, 1, 200, 256, 257, 60_000]:
        for port in [SENSORS, DISPLAYS]:
            with connect(port) as stranger:
                for prefix in [b"", b"WIND ", b"SAMPLE west "]:
                    stranger.send(prefix + rng.randbytes(size))
        time.sleep(0.05)


def check_the_fastest_sensor():
    """Samples exactly 100 ms apart all count. Simulated clocks don't tick between two readings."""
    write_config(ONE_RUNWAY, seconds={"stale": 120})
    with running() as server:
        first = now_ms() - 60_000
        for i in range(600):
            server.send_samples([("west", first + i * 100, i % 7, 1 + i % 2)])
        too_soon = f"SAMPLE west {first + 599 * 100 + 99} 180 30"
        assert ask(server.sensor, too_soon) == "ERROR too_soon\n"
        assert server.poll("36")["samples"] == "600"


def check_a_flood_of_polls():
    """One machine's flood doesn't use up another's polls. Simulated clients share an address."""
    write_config(ONE_RUNWAY)
    with running() as server, udp_socket() as flooder:
        flooder.bind(("127.0.0.2", 0))
        for _ in range(30):
            for _ in range(50):  # few enough to fit in a socket's buffer
                flooder.sendto(b"WIND 36", (LOCALHOST, DISPLAYS))
            assert server.poll("36")["wind"] == "unavailable"


def check_a_port_that_is_taken():
    write_config(ONE_RUNWAY)
    with running():
        expect_failed_start(exit_code=1)


check_a_change_of_runway()
check_the_fastest_sensor()
check_a_flood_of_polls()
check_a_port_that_is_taken()
