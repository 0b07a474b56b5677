"""What the scripts share: writing a config, starting the built server and talking to it. This file
has no #! line, so `stet test --scripts` doesn't run it."""
import contextlib
import json
import os
import pathlib
import signal
import socket
import subprocess
import time

LOCALHOST = "127.0.0.1"
DISPLAYS = int(os.environ["PORT"])
SENSORS, TOWER = DISPLAYS + 1, DISPLAYS + 2


def write_config(runways, knots=None, **more):
    """Each runway is a name, a heading and a list of sensors."""
    config = {
        "runways": [dict(zip(["name", "heading", "sensors"], runway)) for runway in runways],
        "knots": {"max_crosswind": 15, "max_tailwind": 5, **(knots or {})},
        **more,
    }
    pathlib.Path("airfield.json").write_text(json.dumps(config))


def command(state=None, host=LOCALHOST):
    """With a state file, the server takes orders."""
    words = [os.environ["PROGRAM"], "--config", "airfield.json"]
    words += ["--sensors", f"{host}:{SENSORS}", "--displays", f"{host}:{DISPLAYS}"]
    if state:
        words += ["--tower", f"{host}:{TOWER}", "--state", state]
    return words


def expect_failed_start(exit_code, state=None):
    """Returns what the server logged."""
    run = subprocess.run(command(state), capture_output=True, timeout=10)
    assert (run.returncode, run.stdout) == (exit_code, b""), run
    return run.stderr


def udp_socket():
    client = socket.socket(socket.AF_INET, socket.SOCK_DGRAM)
    client.settimeout(10)
    return client


def connect(port, host=LOCALHOST):
    client = udp_socket()
    client.connect((host, port))
    return client


def receive(client):
    return client.recv(2000).decode()


def ask(client, request):
    client.send(request.encode())
    return receive(client)


def now_ms():
    return time.time_ns() // 1_000_000


class Server:
    """A running server, with a client for each of its addresses."""

    def __init__(self, process, host):
        self.process = process
        self.clients = [connect(port, host) for port in [SENSORS, DISPLAYS, TOWER]]
        self.sensor, self.display, self.tower = self.clients

    def send_samples(self, samples):
        """Each is a sensor, a time, a direction and a speed, and has to be accepted."""
        for name, taken, direction, speed in samples:
            self.sensor.send(f"SAMPLE {name} {taken} {direction} {speed}".encode())
        for sample in samples:
            reply = receive(self.sensor)
            assert reply == "OK\n", (sample, reply)

    def poll(self, runway, tag="t"):
        self.display.send(f"WIND {runway} {tag}".encode())
        return self.read_report()

    def read_report(self):
        reply = receive(self.display)
        assert reply.startswith("REPORT ") and len(reply) <= 1200, reply
        return dict(field.split("=") for field in reply.split()[1:])


@contextlib.contextmanager
def running(state=None, host=LOCALHOST, strace=(), ends_with_kill=False):
    """Yields a Server, under strace if that's given options. Afterward the server has to exit with
    0 on SIGTERM, unless it's killed."""
    tracer = ["strace", *strace] if strace else []
    process = subprocess.Popen(tracer + command(state, host), stdout=subprocess.PIPE)
    server = Server(process, host)
    try:
        assert process.stdout.readline() == b"ready\n"
        yield server
        if not ends_with_kill:
            send_signal(process, signal.SIGTERM, is_traced=bool(strace))
            assert process.wait(10) == 0
    finally:
        if process.poll() is None:
            send_signal(process, signal.SIGKILL, is_traced=bool(strace))
        process.wait()
        for client in server.clients:
            client.close()


def send_signal(process, number, is_traced):
    """A traced server is strace's child. strace then ends by itself, once its trace is written."""
    if is_traced:
        children = pathlib.Path(f"/proc/{process.pid}/task/{process.pid}/children").read_text()
        for child in children.split():
            os.kill(int(child), number)
    else:
        process.send_signal(number)
