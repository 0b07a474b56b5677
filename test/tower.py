#!/usr/bin/env python3
"""Gives the built server orders, with a real state file: kills in the middle of a run of orders, a
folder that's missing, a file that can't be recovered, and state files that can't be used."""
import contextlib
import json
import os
import pathlib
import random
import socket
import subprocess
import time

DISPLAYS = int(os.environ["PORT"])
SENSORS, TOWER = DISPLAYS + 1, DISPLAYS + 2


def command(state):
    words = [os.environ["PROGRAM"], "--config", "airfield.json", "--state", state]
    for option, port in [("--sensors", SENSORS), ("--displays", DISPLAYS), ("--tower", TOWER)]:
        words += [option, f"127.0.0.1:{port}"]
    return words


@contextlib.contextmanager
def server(state):
    """It ends with a kill."""
    process = subprocess.Popen(command(state), stdout=subprocess.PIPE)
    try:
        assert process.stdout.readline() == b"ready\n"
        yield
    finally:
        process.kill()
        process.wait()


def ask(port, request):
    with socket.socket(socket.AF_INET, socket.SOCK_DGRAM) as client:
        client.settimeout(10)
        client.sendto(request.encode(), ("127.0.0.1", port))
        return client.recv(2000).decode()


def poll(runway):
    return dict(field.split("=") for field in ask(DISPLAYS, f"WIND {runway}").split()[1:])


def check_kills():
    """Odd orders close both runways and even ones open them, so `last` says what must be set."""

    def order(number):
        return f"ORDER {number} {'CLOSE' if number % 2 else 'OPEN'} 09 27"

    rng = random.Random(1)
    acknowledged = 0
    for _ in range(20):
        with server("orders"), socket.socket(socket.AF_INET, socket.SOCK_DGRAM) as hasty:
            last = int(poll("09")["last"])
            assert acknowledged <= last <= acknowledged + 3, (acknowledged, last)
            for runway in ["09", "27"]:
                assert poll(runway)["status"] == ("closed" if last % 2 else "open")
            for acknowledged in range(max(last, 1), last + 2):
                assert ask(TOWER, order(acknowledged)) == f"OK order={acknowledged}\n"
            for number in range(acknowledged + 1, acknowledged + 4):
                hasty.sendto(order(number).encode(), ("127.0.0.1", TOWER))
            time.sleep(rng.random() * 0.003)


def expect_refusal_to_start(state):
    run = subprocess.run(command(state), capture_output=True, timeout=10)
    assert (run.returncode, run.stdout) == (2, b""), run
    return run.stderr


def check_a_missing_folder():
    os.symlink("later/orders", "link")
    for state in ["later/orders", "link"]:
        assert b"folder is missing" in expect_refusal_to_start(state)
        assert not os.path.exists("later")

    os.mkdir("later")
    with server("link"):
        assert ask(TOWER, "ORDER 1 CLOSE 27") == "OK order=1\n"
    for state in ["later/orders", "link"]:
        with server(state):
            os.rename("later", "away")
            assert ask(TOWER, "ORDER 2 OPEN 27") == "ERROR not_saved order=2 last=1\n"
            assert poll("27")["status"] == "closed"
            os.rename("away", "later")
    with server("later/orders"):
        assert poll("27")["status"] == "closed"


def check_a_file_that_cannot_be_recovered():
    """A folder in the file's place can be neither replaced nor read."""
    with server("blocked"), socket.socket(socket.AF_INET, socket.SOCK_DGRAM) as tower:
        tower.settimeout(10)
        tower.connect(("127.0.0.1", TOWER))
        os.mkdir("blocked")
        tower.send(b"ORDER 1 CLOSE 27")
        tower.send(b"ORDER 2 CLOSE 09")  # Orders are taken in turn, so its reply would be second.
        assert tower.recv(2000) == b"ERROR out_of_order order=2 last=0\n"
        assert poll("27")["status"] == "open"
        os.rmdir("blocked")
        assert ask(TOWER, "ORDER 1 CLOSE 27") == "OK order=1\n"


def check_files_that_cannot_be_used():
    good = pathlib.Path("later/orders").read_bytes()
    for contents in [b"", good[:-2], good.replace(b'"27"', b'"09"'), b"\xff" * 1_000_000]:
        pathlib.Path("bad").write_bytes(contents)
        expect_refusal_to_start("bad")
        assert pathlib.Path("bad").read_bytes() == contents
    expect_refusal_to_start("later")


with open("airfield.json", "w") as file:
    runways = [{"name": f"{n:02}", "heading": n * 10, "sensors": ["west"]} for n in [9, 27]]
    json.dump({"runways": runways, "knots": {"max_crosswind": 15, "max_tailwind": 5}}, file)
check_kills()
check_a_missing_folder()
check_a_file_that_cannot_be_recovered()
check_files_that_cannot_be_used()
