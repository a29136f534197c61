"""What the scripts that run the built server share. The test runner sets PROGRAM and PORT."""
import base64
import contextlib
import datetime
import os
import pathlib
import random
import socket
import subprocess
import sys

sys.path.insert(0, str(pathlib.Path(__file__).resolve().parent.parent / "demo"))
from label import Label, PIECE, SLEEP

PORT = int(os.environ["PORT"])
TOKEN = "0123456789abcdefghij"
LONGEST_NAME = "9" * 64
rng = random.Random(1)


@contextlib.contextmanager
def server(folder="data", **settings):
    """Starts the server, and yields it and a signed-in connection."""
    address = f"127.0.0.1:{PORT}"
    process = subprocess.Popen(
        [os.environ["PROGRAM"], "--radio", address, "--staff", address, "--data", folder],
        env={**os.environ, "TOKENS": f"ann:{TOKEN}", **settings}, stdout=subprocess.PIPE)
    try:
        assert process.stdout.readline().startswith(b"listening")
        staff = socket.create_connection(("127.0.0.1", PORT), timeout=30).makefile("rw")
        assert command(staff, f"AUTH {TOKEN}") == "OK"
        yield process, staff
    finally:
        process.kill()
        process.wait()


def command(staff, line):
    print(line, file=staff, flush=True)
    return staff.readline().strip()


def listed(staff, line):
    return [staff.readline() for _ in range(int(command(staff, line).removeprefix("OK ")))]


def stale(staff):
    return listed(staff, "STALE")


def add(staff, number, width, height, room):
    key = rng.randbytes(16)
    assert command(staff, f"ADD {number} {width} {height} {key.hex()}") == "OK"
    return Label(PORT, number, width, height, key, room)


def upload(width, height, pixels):
    return base64.b64encode(f"P4 {width} {height}\n".encode() + pixels).decode()


def offer_picture(staff, label, pixels, start=""):
    file = upload(label.width, label.height, pixels)
    return command(staff, f"SET {label.number} {LONGEST_NAME} {file} {start}")


def set_picture(staff, label, pixels, start=""):
    assert offer_picture(staff, label, pixels, start) == "OK"


def wake(wanted):
    """Wakes the labels fifty at a time, and returns the kinds of all their replies."""
    labels, kinds = list(wanted), []
    for start in range(0, len(labels), 50):
        for label in labels[start:start + 50]:
            label.send_wake()
        for label in labels[start:start + 50]:
            before = label.screen
            replies = label.listen(30)
            assert replies and label.screen in (before, wanted[label])
            kinds += [reply[0] for reply in replies]
    return kinds


def finish(staff, wanted):
    """Wakes the labels until they all sleep, and returns how many pieces they were sent."""
    pieces = 0
    for _ in range(2000):
        kinds = wake(wanted)
        pieces += kinds.count(PIECE)
        if set(kinds) == {SLEEP}:
            assert all(label.screen == wanted[label] for label in wanted) and not stale(staff)
            return pieces
    raise AssertionError("the labels never slept")


def update(staff, wanted):
    for label, pixels in wanted.items():
        set_picture(staff, label, pixels)
    return finish(staff, wanted)


def written(moment):
    return datetime.datetime.fromtimestamp(moment, datetime.timezone.utc).isoformat()
