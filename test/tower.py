#!/usr/bin/env python3
"""Gives the built server orders, with a real state file: kills in the middle of a run of orders, a
folder that's missing, a file that can't be recovered, and state files that can't be used."""
import os
import pathlib
import random
import time

from harness import ask, expect_failed_start, running, write_config


def until_killed(state):
    return running(state, ends_with_kill=True)


def check_kills():
    """Odd orders close both runways and even ones open them, so `last` says what must be set."""

    def order(number):
        return f"ORDER {number} {'CLOSE' if number % 2 else 'OPEN'} 09 27"

    rng = random.Random(1)
    acknowledged = 0
    for _ in range(20):
        with until_killed("orders") as server:
            last = int(server.poll("09")["last"])
            assert acknowledged <= last <= acknowledged + 3, (acknowledged, last)
            for runway in ["09", "27"]:
                assert server.poll(runway)["status"] == ("closed" if last % 2 else "open")
            for acknowledged in range(max(last, 1), last + 2):
                assert ask(server.tower, order(acknowledged)) == f"OK order={acknowledged}\n"
            for number in range(acknowledged + 1, acknowledged + 4):
                server.tower.send(order(number).encode())
            time.sleep(rng.random() * 0.003)


def check_a_missing_folder():
    os.symlink("later/orders", "link")
    for state in ["later/orders", "link"]:
        assert b"folder is missing" in expect_failed_start(2, state)
        assert not os.path.exists("later")

    os.mkdir("later")
    with until_killed("link") as server:
        assert ask(server.tower, "ORDER 1 CLOSE 27") == "OK order=1\n"
    for state in ["later/orders", "link"]:
        with until_killed(state) as server:
            os.rename("later", "away")
            assert ask(server.tower, "ORDER 2 OPEN 27") == "ERROR not_saved order=2 last=1\n"
            assert server.poll("27")["status"] == "closed"
            os.rename("away", "later")
    with until_killed("later/orders") as server:
        assert server.poll("27")["status"] == "closed"


def check_a_file_that_cannot_be_recovered():
    """A folder in the file's place can be neither replaced nor read."""
    with until_killed("blocked") as server:
        os.mkdir("blocked")
        server.tower.send(b"ORDER 1 CLOSE 27")

        # Orders are taken in turn, so a reply to the first would come before this one's.
        assert ask(server.tower, "ORDER 2 CLOSE 09") == "ERROR out_of_order order=2 last=0\n"
        assert server.poll("27")["status"] == "open"
        os.rmdir("blocked")
        assert ask(server.tower, "ORDER 1 CLOSE 27") == "OK order=1\n"


def check_files_that_cannot_be_used():
    with until_killed("good") as server:
        assert ask(server.tower, "ORDER 1 CLOSE 27") == "OK order=1\n"
    good = pathlib.Path("good").read_bytes()
    for contents in [b"", good[:-2], good.replace(b'"27"', b'"09"'), b"\xff" * 1_000_000]:
        pathlib.Path("bad").write_bytes(contents)
        expect_failed_start(2, "bad")
        assert pathlib.Path("bad").read_bytes() == contents
    os.mkdir("folder")
    expect_failed_start(2, "folder")


write_config([("09", 90, ["west"]), ("27", 270, ["west"])])
check_kills()
check_a_missing_folder()
check_a_file_that_cannot_be_recovered()
check_files_that_cannot_be_used()
