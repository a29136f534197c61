"""What the scripts that run the built server share. The test runner sets PROGRAM and PORT."""
import base64
import contextlib
import datetime
import hmac
import os
import pathlib
import random
import resource
import selectors
import socket
import subprocess
import sys
import time

sys.path.insert(0, str(pathlib.Path(__file__).resolve().parent.parent / "demo"))
from label import Label, PIECE, SLEEP

PORT = int(os.environ["PORT"])
TOKEN = "0123456789abcdefghij"
LONGEST_NAME = "9" * 64
rng = random.Random(1)

# Each label has a socket of its own.
resource.setrlimit(resource.RLIMIT_NOFILE, (resource.getrlimit(resource.RLIMIT_NOFILE)[1],) * 2)


@contextlib.contextmanager
def server(folder="data", **settings):
    """Starts the server, and yields it and a signed-in connection."""
    address = f"127.0.0.1:{PORT}"
    process = subprocess.Popen(
        [os.environ["PROGRAM"], "--radio", address, "--staff", address, "--data", folder],
        env={**os.environ, "TOKENS": f"ann:{TOKEN}", **settings}, stdout=subprocess.PIPE)
    try:
        assert process.stdout.readline().startswith(b"listening"), "the server didn't start"
        yield process, sign_in()
    finally:
        process.kill()
        process.wait()


def sign_in():
    staff = socket.create_connection(("127.0.0.1", PORT), timeout=30).makefile("rw")
    assert command(staff, f"AUTH {TOKEN}") == "OK"
    return staff


def command(staff, line):
    print(line, file=staff, flush=True)
    return staff.readline().strip()


def listed(staff, line):
    return [staff.readline() for _ in range(int(command(staff, line).removeprefix("OK ")))]


def stale(staff):
    return listed(staff, "STALE")


def add(staff, number, width, height, room):
    key = rng.randbytes(16)
    assert command(staff, f"ADD {number} {width} {height} {key.hex()}") == "OK"
    return Label(PORT, number, width, height, key, room)


def upload(width, height, pixels):
    return base64.b64encode(f"P4 {width} {height}\n".encode() + pixels).decode()


def random_upload():
    return upload(296, 128, rng.randbytes(37 * 128))


def speckled(pixels, count):
    changed = bytearray(pixels)
    for at in rng.sample(range(len(pixels)), count):
        changed[at] ^= 0xFF
    return bytes(changed)


def try_set_picture(staff, label, pixels, start=""):
    """Sends a SET, and returns its reply."""
    file = upload(label.width, label.height, pixels)
    return command(staff, f"SET {label.number} {LONGEST_NAME} {file} {start}")


def set_picture(staff, label, pixels, start=""):
    assert try_set_picture(staff, label, pixels, start) == "OK"


def set_pictures(staff, wanted):
    for label, pixels in wanted.items():
        set_picture(staff, label, pixels)


def wake(wanted):
    """Wakes the labels fifty at a time, and returns the kinds of all their replies."""
    labels, kinds = list(wanted), []
    for start in range(0, len(labels), 50):
        for label in labels[start:start + 50]:
            label.send_wake()
        for label in labels[start:start + 50]:
            before = label.screen
            replies = label.listen(30)
            assert replies and label.screen in (before, wanted[label])
            kinds += [reply[0] for reply in replies]
    return kinds


def finish(staff, wanted):
    """Wakes the labels until they all sleep, and returns how many pieces they were sent."""
    pieces = 0
    for _ in range(2000):
        kinds = wake(wanted)
        pieces += kinds.count(PIECE)
        if set(kinds) == {SLEEP}:
            assert all(label.screen == wanted[label] for label in wanted) and not stale(staff)
            return pieces
    raise AssertionError("the labels never slept")


def update(staff, wanted):
    set_pictures(staff, wanted)
    return finish(staff, wanted)


def written(moment):
    return datetime.datetime.fromtimestamp(moment, datetime.timezone.utc).isoformat()


def first_refusal(replies):
    """Takes replies until one isn't OK, and returns it. Returns OK if they all are."""
    return next((reply for reply in replies if reply != "OK"), "OK")


def promo(staff, name, ends):
    return command(staff, f"PROMO {name} 2000-01-01T00:00:00Z {written(ends)}")


def fill_draft(staff, name, ends, count):
    """Makes a draft with a new picture for each label. Returns OK, or an offer's refusal."""
    assert promo(staff, name, ends) == "OK"
    replies = (command(staff, f"OFFER {name} {n} 1.49 {random_upload()}") for n in range(count))
    return first_refusal(replies)


def repriced(staff, count, width, height):
    """Adds labels that each confirm a random picture, and returns the one that each is then set."""
    labels = [add(staff, n, width, height, room=4) for n in range(count)]
    for label in labels:
        label.screen = rng.randbytes(len(label.screen))
    update(staff, {label: label.screen for label in labels})
    wanted = {label: rng.randbytes(len(label.screen)) for label in labels}
    set_pictures(staff, wanted)
    return wanted


class Radio:
    """Lets many labels listen at once, each for a second after its WAKE."""

    def __init__(self, labels):
        self.selector, self.woke, self.late_count = selectors.DefaultSelector(), {}, 0
        for label in labels:
            self.selector.register(label.socket, selectors.EVENT_READ, label)

    def wake(self, label):
        label.send_wake()
        self.woke[label] = time.monotonic()

    def listen(self, seconds):
        """Has the labels obey what comes in time, and returns each reply with its label."""
        heard, end = [], time.monotonic() + seconds
        while (left := end - time.monotonic()) > 0:
            ready = self.selector.select(left)
            now = time.monotonic()
            for key, _ in ready:
                label, packet = key.data, key.fileobj.recv(256)
                reply, tag = packet[:-8], packet[-8:]
                is_latest = hmac.compare_digest(tag, label.tag(reply + label.wake_tag))
                if is_latest and now - self.woke[label] <= 1:
                    label.obey(reply)
                    heard.append((label, reply))
                else:
                    self.late_count += 1
        return heard
