#!/usr/bin/env python3
"""Only orders wait for a disk that has stalled. strace holds up one step of a save for 20 seconds,
while a sensor sends a gust and a display polls. Each step has a server of its own. Any other call
could stall too, so strace also shows which thread makes each one."""
import concurrent.futures
import contextlib
import json
import os
import pathlib
import re
import select
import signal
import socket
import subprocess
import sys
import time

DISPLAYS = int(os.environ["PORT"])
SENSORS, TOWER = DISPLAYS + 1, DISPLAYS + 2


@contextlib.contextmanager
def server(host, strace_options):
    """Its state file is in a folder named for the host. Yields a sensor, a display and the tower."""
    os.mkdir(host)
    command = ["strace", "-f", "-qq", "-o", f"{host}.trace", *strace_options, os.environ["PROGRAM"]]
    command += ["--config", "airfield.json", "--state", f"{host}/orders"]
    ports = {"--sensors": SENSORS, "--displays": DISPLAYS, "--tower": TOWER}
    for option, port in ports.items():
        command += [option, f"{host}:{port}"]
    process = subprocess.Popen(command, stdout=subprocess.PIPE)
    try:
        assert process.stdout.readline() == b"ready\n"
        clients = [socket.socket(socket.AF_INET, socket.SOCK_DGRAM) for _ in ports]
        for client, port in zip(clients, ports.values()):
            client.settimeout(30 if port == TOWER else 1)
            client.connect((host, port))
        yield clients
    finally:
        children = pathlib.Path(f"/proc/{process.pid}/task/{process.pid}/children").read_text()
        for child in children.split():
            os.kill(int(child), signal.SIGKILL)
        process.wait()


def ask(client, request):
    client.send(request.encode())
    return client.recv(2000).decode()


def poll(display):
    return dict(field.split("=") for field in ask(display, "WIND 27").split()[1:])


def check_a_stall(host, calls):
    with server(host, ["-e", f"inject={calls}:delay_enter=20s:when=1"]) as (sensor, display, tower):

        def blow(seconds, gust_at=None):
            for second in range(seconds):
                wind = "180 40" if second == gust_at else ["269 7.9", "271 8.1"][second % 2]
                assert ask(sensor, f"SAMPLE middle {time.time_ns() // 1_000_000} {wind}") == "OK\n"
                yield poll(display)
                time.sleep(1)

        assert list(blow(12))[-1]["advice"] == "use:27"
        tower.send(b"ORDER 1 CLOSE 18")
        began = time.monotonic()
        for report in list(blow(15, gust_at=2))[2:]:
            seen = [report[name] for name in ["peak_crosswind", "limits", "advice", "last"]]
            assert seen == ["40.0", "beyond", "wait", "0"], (calls, report)

        # strace counts each thread's calls apart, so the second sync may stall too.
        for _ in blow(40):
            if select.select([tower], [], [], 0)[0]:
                break
        assert tower.recv(2000) == b"OK order=1\n" and time.monotonic() - began >= 20
        assert poll(display)["advice"] == "no_runway"


def check_that_no_answering_thread_uses_the_disk(host, reply, faults=(), is_blocked=False):
    with server(host, ["-y", *faults]) as (sensor, display, tower):
        if is_blocked:
            os.mkdir(f"{host}/orders")  # This can be neither replaced nor read.
        tower.send(b"ORDER 1 CLOSE 18")
        tower.send(b"ORDER 9 CLOSE 18")  # This gets a reply, even if the first doesn't.
        assert tower.recv(2000).startswith(reply), reply
        assert ask(sensor, f"SAMPLE middle {time.time_ns() // 1_000_000} 270 8") == "OK\n"
        poll(display)

    calls = pathlib.Path(f"{host}.trace").read_text().split('"ready', 1)[1].splitlines()
    answering = {call.split()[0] for call in calls if re.search(r'"(OK\\n|REPORT )', call)}
    on_disk = [call for call in calls if re.search(rf"{host}[/>]", call)]
    assert answering and on_disk
    for call in on_disk:
        assert call.split()[0] not in answering, call


def check_that_an_order_is_saved_with_no_thread_to_spare(host, earlier_host):
    """An earlier trace shows how many threads it takes to start."""
    startup = pathlib.Path(f"{earlier_host}.trace").read_text().split('"ready', 1)[0]
    needed = len(re.findall(r" clone3?\(", startup))
    with server(host, ["-e", f"inject=/^clone:error=EAGAIN:when={needed + 1}+"]) as clients:
        _, display, tower = clients
        assert ask(tower, "ORDER 1 CLOSE 27") == "OK order=1\n"
        assert poll(display)["status"] == "closed" and os.path.exists(f"{host}/orders")
    assert "(INJECTED)" in pathlib.Path(f"{host}.trace").read_text()


if subprocess.run("strace -f true", shell=True, capture_output=True).returncode != 0:
    pathlib.Path(os.environ["SKIP_FILE"]).write_text("strace can't run here")
    sys.exit()

with open("airfield.json", "w") as file:
    runways = [{"name": f"{n:02}", "heading": n * 10, "sensors": ["middle"]} for n in [9, 27, 18, 36]]
    json.dump({"runways": runways, "knots": {"max_crosswind": 15, "max_tailwind": 10}}, file)
failing_renames = ["-e", "inject=/^rename:error=EIO"]
check_that_no_answering_thread_uses_the_disk("127.0.0.4", b"OK")
check_that_no_answering_thread_uses_the_disk("127.0.0.5", b"ERROR not_saved", failing_renames)
check_that_no_answering_thread_uses_the_disk("127.0.0.6", b"ERROR out_of_order", is_blocked=True)
check_that_an_order_is_saved_with_no_thread_to_spare("127.0.0.7", earlier_host="127.0.0.4")
with concurrent.futures.ThreadPoolExecutor(3) as pool:
    steps = ["pwrite64", "/^rename", "fsync"]
    list(pool.map(check_a_stall, ["127.0.0.1", "127.0.0.2", "127.0.0.3"], steps))
