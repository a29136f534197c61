#!/usr/bin/env python3
"""Runs the built server on real sockets: with hundreds of labels, with the largest picture, with
its memory full, with bad settings, and with large promotions.
"""
import itertools
import os
import subprocess
import sys
import time

sys.dont_write_bytecode = True
from harness import (
    PIECE, PORT, TOKEN, add, command, finish, listed, offer_picture, rng, server, set_picture,
    stale, update, upload, wake, written)


def speckled(pixels, count):
    changed = bytearray(pixels)
    for at in rng.sample(range(len(pixels)), count):
        changed[at] ^= 0xFF
    return bytes(changed)


def check_refused(name, value):
    """Runs the server with one bad flag or variable, which it has to name before it makes any data."""
    address = f"127.0.0.1:{PORT}"
    flags = {"--radio": address, "--staff": address, "--data": "unused"}
    variables = {**os.environ, "TOKENS": f"ann:{TOKEN}"}
    (flags if name.startswith("--") else variables)[name] = value
    ended = subprocess.run(
        [os.environ["PROGRAM"], *(word for flag in flags.items() for word in flag)],
        env=variables, capture_output=True, text=True, timeout=30)
    assert ended.returncode == 2 and name in ended.stderr, (name, value, ended.returncode)
    assert "at least 64 MB" in ended.stderr or not value.endswith("M")
    assert TOKEN not in ended.stdout + ended.stderr and not os.path.exists("unused")


for name, values in {
    "--radio": ["nowhere", "127.0.0.1:65536"],
    "--staff": ["nowhere", "127.0.0.1:65536"],
    "--quiet-from": ["24", "two"],
    "--quiet-until": ["24", "-1"],
    "STET_MEMORY": ["lots", "32M", "63M"],
    "TOKENS": ["", TOKEN, f"ann:{TOKEN} x", f"ann:{TOKEN * 26}", f'{{"{TOKEN}\\u0020x": "ann"}}'],
    "TZ": ["Europe/Lundon", "Europe", "/nowhere", "JST-"],
}.items():
    for value in values:
        check_refused(name, value)


# The server is killed while 500 labels are partway through their first pictures.
with server() as (_, staff):
    wanted = {add(staff, n, 296, 128, room=8): rng.randbytes(37 * 128) for n in range(500)}
    for label, pixels in wanted.items():
        set_picture(staff, label, pixels)
    wake(wanted)

with server() as (process, staff):
    assert len(stale(staff)) == 500
    finish(staff, wanted)

    # Ten changed bytes, with a header each, fit in one piece.
    assert update(staff, {label: speckled(label.screen, 10) for label in wanted}) == 500

    # Scattered changes make the most rectangles.
    largest = add(staff, 2**32 - 1, 1024, 1024, room=17)
    update(staff, {largest: rng.randbytes(128 * 1024)})
    for count in (1, 5_000, 60_000):
        update(staff, {largest: speckled(largest.screen, count)})

    assert command(staff, "SET 1 1.99 " + "A" * (256 << 10)) == "ERR too_long"
    process.terminate()
    assert process.wait(30) == 0


# Staff put 800 labels on sale, and then fill the memory with later prices. The sale's prices still
# have to be shown, and listed until they are.
for label in wanted:
    label.socket.close()

with server("full", STET_MEMORY="80M") as (_, staff):
    labels = [add(staff, n, 296, 128, room=8) for n in range(800)]
    update(staff, {label: label.screen for label in labels})
    wanted = {label: speckled(label.screen, 1) for label in labels}
    for label, pixels in wanted.items():
        set_picture(staff, label, pixels)
        set_picture(staff, label, label.screen, "8999-01-01T00:00:00Z")

    replies = {
        offer_picture(staff, label, rng.randbytes(len(label.screen)), f"{year}-01-01T00:00:00Z")
        for year in range(9000, 9015) for label in labels}
    wake(wanted)
    assert len(stale(staff)) == len(labels)
    finish(staff, wanted)
    assert replies == {"OK", "ERR full"}

for label in labels:
    label.socket.close()


def new_picture():
    return upload(296, 128, rng.randbytes(37 * 128))


def promo(staff, name, ends):
    return command(staff, f"PROMO {name} 2000-01-01T00:00:00Z {written(ends)}")


def fill_draft(staff, name, ends, count):
    """Makes a draft with a new picture for each label. Returns OK, or an offer's refusal."""
    assert promo(staff, name, ends) == "OK"
    replies = (command(staff, f"OFFER {name} {n} 1.49 {new_picture()}") for n in range(count))
    return next((reply for reply in replies if reply != "OK"), "OK")


# Drafts fill the memory, and give it back when they end, though no label wakes.
with server("drafts", STET_MEMORY="64M") as (_, staff):
    began = time.time()
    labels = [add(staff, n, 296, 128, room=8) for n in range(800)]
    for label in labels:
        set_picture(staff, label, rng.randbytes(37 * 128))

    ends = time.time() + 10 + 10 * (time.time() - began)  # A slower machine gets longer.
    replies = (fill_draft(staff, name, ends, 800) for name in itertools.count())
    assert next(reply for reply in replies if reply != "OK") == "ERR full"
    assert promo(staff, "0", ends) == "ERR exists"
    assert set(wake({label: label.screen for label in labels})) == {PIECE}
    assert promo(staff, "more", ends) == "ERR full"
    assert len(listed(staff, "READY 0")) == 800
    assert command(staff, "DROP 0 7") == "OK"

    time.sleep(ends - time.time())
    assert command(staff, "PROMOS") == "OK 0"
    assert fill_draft(staff, "0", ends + 3600, 800) == "OK" and command(staff, "LAUNCH 0") == "OK"

for label in labels:
    label.socket.close()


# An end can be moved while drafts fill the memory, and it's kept though the server is then killed.
with server("until", STET_MEMORY="64M") as (_, staff):
    labels = [add(staff, n, 296, 128, room=8) for n in range(800)]
    for label in labels:
        set_picture(staff, label, rng.randbytes(37 * 128))

    now = int(time.time())
    assert fill_draft(staff, "week", now + 600, 800) == "OK"
    assert command(staff, "LAUNCH week") == "OK"
    replies = (fill_draft(staff, name, now + 600, 800) for name in itertools.count())
    assert next(reply for reply in replies if reply != "OK") == "ERR full"
    assert command(staff, f"UNTIL week {written(now + 900)}") == "OK"
    assert set(wake({label: label.screen for label in labels})) == {PIECE}

with server("until", STET_MEMORY="64M") as (_, staff):
    end = written(now + 900).replace("+00:00", ".000Z")
    assert listed(staff, "PROMOS")[-1].split() == [
        "week", "running", "labels=800", "starts=2000-01-01T00:00:00.000Z", f"ends={end}"]


# The server is killed later and later in a launch of 5,000 labels, and at last after its reply.
with server("launch") as (_, staff):
    for n in range(5000):
        assert command(staff, f"ADD {n} 296 128 {rng.randbytes(16).hex()}") == "OK"
        assert command(staff, f"SET {n} 1.99 {new_picture()}") == "OK"
    assert fill_draft(staff, "all", time.time() + 3600, 5000) == "OK"

for delay in (0, 0.002, 0.005, 0.01, 0.02, None):
    with server("launch") as (_, staff):
        print("LAUNCH all", file=staff, flush=True)
        if delay is None:
            assert staff.readline() == "OK\n"
        else:
            time.sleep(delay)

    with server("launch") as (_, staff):
        [(_, state, count, _, _)] = map(str.split, listed(staff, "PROMOS"))
        assert count == "labels=5000" and (state == "running" or delay is not None)
        wants = {"draft": "wants=1.99", "running": "wants=1.49"}[state]
        assert [line.split()[3] for line in listed(staff, "LIST")] == [wants] * 5000
        if state == "running":
            break
