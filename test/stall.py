#!/usr/bin/env python3
"""Only orders wait for a disk that has stalled. strace holds up one step of a save for 20 seconds,
while a sensor sends a gust and a display polls. Each step has a server of its own. Any other call
could stall too, so strace also shows which thread makes each one."""
import concurrent.futures
import contextlib
import os
import pathlib
import re
import select
import subprocess
import sys
import time

from harness import ask, now_ms, receive, running, write_config


@contextlib.contextmanager
def traced(host, options=()):
    """Its state file is in a folder named for the host. Only the tower's replies may be slow."""
    os.makedirs(host, exist_ok=True)
    strace = ["-f", "-qq", "-o", f"{host}.trace", *options]
    with running(f"{host}/orders", host, strace, ends_with_kill=True) as server:
        server.sensor.settimeout(1)
        server.display.settimeout(1)
        server.tower.settimeout(30)
        yield server


def read_trace(host):
    """Returns the calls before the server was ready, and those after."""
    return pathlib.Path(f"{host}.trace").read_text().split('"ready', 1)


def check_a_stall(host, calls):
    with traced(host, ["-e", f"inject={calls}:delay_enter=20s:when=1"]) as server:

        def blow(seconds, gust_at=None):
            for second in range(seconds):
                wind = (180, 40) if second == gust_at else [(269, 7.9), (271, 8.1)][second % 2]
                server.send_samples([("middle", now_ms(), *wind)])
                yield server.poll("27")
                time.sleep(1)

        assert list(blow(12))[-1]["advice"] == "use:27"
        server.tower.send(b"ORDER 1 CLOSE 18")
        began = time.monotonic()
        for report in list(blow(15, gust_at=2))[2:]:
            seen = [report[name] for name in ["peak_crosswind", "limits", "advice", "last"]]
            assert seen == ["40.0", "beyond", "wait", "0"], (calls, report)

        # strace counts each thread's calls apart, so the second sync may stall too.
        for _ in blow(40):
            if select.select([server.tower], [], [], 0)[0]:
                break
        assert receive(server.tower) == "OK order=1\n" and time.monotonic() - began >= 20
        assert server.poll("27")["advice"] == "no_runway"


def check_that_no_answering_thread_uses_the_disk(host, reply, faults=(), is_blocked=False):
    with traced(host, ["-y", *faults]) as server:
        if is_blocked:
            os.mkdir(f"{host}/orders")  # This can be neither replaced nor read.
        server.tower.send(b"ORDER 1 CLOSE 18")
        server.tower.send(b"ORDER 9 CLOSE 18")  # This gets a reply, even if the first doesn't.
        assert receive(server.tower).startswith(reply), reply
        server.send_samples([("middle", now_ms(), 270, 8)])
        server.poll("27")

    calls = read_trace(host)[1].splitlines()
    answering = {call.split()[0] for call in calls if re.search(r'"(OK\\n|REPORT )', call)}
    on_disk = [call for call in calls if re.search(rf"{host}[/>]", call)]
    assert answering and on_disk
    for call in on_disk:
        assert call.split()[0] not in answering, call


def count_threads_at_startup(host):
    with traced(host) as server:
        server.poll("27")
    return len(re.findall(r" clone3?\(", read_trace(host)[0]))


def check_that_an_order_is_saved_with_no_thread_to_spare(host):
    needed = count_threads_at_startup(host)
    with traced(host, ["-e", f"inject=/^clone:error=EAGAIN:when={needed + 1}+"]) as server:
        assert ask(server.tower, "ORDER 1 CLOSE 27") == "OK order=1\n"
        assert server.poll("27")["status"] == "closed" and os.path.exists(f"{host}/orders")
    assert "(INJECTED)" in read_trace(host)[1]


if subprocess.run("strace -f true", shell=True, capture_output=True).returncode != 0:
    pathlib.Path(os.environ["SKIP_FILE"]).write_text("strace can't run here")
    sys.exit()

write_config([(f"{n:02}", n * 10, ["middle"]) for n in [9, 27, 18, 36]], {"max_tailwind": 10})
failing_renames = ["-e", "inject=/^rename:error=EIO"]
check_that_no_answering_thread_uses_the_disk("127.0.0.4", "OK")
check_that_no_answering_thread_uses_the_disk("127.0.0.5", "ERROR not_saved", failing_renames)
check_that_no_answering_thread_uses_the_disk("127.0.0.6", "ERROR out_of_order", is_blocked=True)
check_that_an_order_is_saved_with_no_thread_to_spare("127.0.0.7")
with concurrent.futures.ThreadPoolExecutor(3) as pool:
    steps = ["pwrite64", "/^rename", "fsync"]
    list(pool.map(check_a_stall, ["127.0.0.1", "127.0.0.2", "127.0.0.3"], steps))
