#!/usr/bin/env python3
"""Runs the built server on real sockets: with bad settings, with hundreds of labels, with the
largest picture, and with a large launch.
"""
import os
import subprocess
import sys
import time

sys.dont_write_bytecode = True
from harness import (
    PORT, TOKEN, add, command, fill_draft, finish, listed, random_upload, rng, server, set_pictures,
    speckled, stale, update, wake)

BAD_SETTINGS = {
    "--radio": ["nowhere", "127.0.0.1:65536"],
    "--staff": ["nowhere", "127.0.0.1:65536"],
    "--quiet-from": ["24", "two"],
    "--quiet-until": ["24", "-1"],
    "STET_MEMORY": ["lots"],
    "TOKENS": ["", TOKEN, f"ann:{TOKEN} x", f"ann:{TOKEN * 26}", f'{{"{TOKEN}\\u0020x": "ann"}}'],
    "TZ": ["Europe/Lundon", "Europe", "/nowhere", "JST-"],
}


def refusal(name, value):
    """Returns the server's message for a bad flag or variable, which has to stop it at once."""
    address = f"127.0.0.1:{PORT}"
    flags = {"--radio": address, "--staff": address, "--data": "unused"}
    variables = {**os.environ, "TOKENS": f"ann:{TOKEN}"}
    (flags if name.startswith("--") else variables)[name] = value
    ended = subprocess.run(
        [os.environ["PROGRAM"], *(word for flag in flags.items() for word in flag)],
        env=variables, capture_output=True, text=True, timeout=30)
    assert ended.returncode == 2, (name, value, ended.returncode)
    assert TOKEN not in ended.stdout + ended.stderr and not os.path.exists("unused")
    return ended.stderr


def a_bad_setting_is_named():
    for name, values in BAD_SETTINGS.items():
        for value in values:
            assert name in refusal(name, value), (name, value)


def a_memory_limit_under_64_mb_is_refused():
    for megabytes in (*range(16, 64, 8), 63):
        message = refusal("STET_MEMORY", f"{megabytes}M")
        assert "STET_MEMORY" in message and "at least 64 MB" in message, megabytes


def hundreds_of_labels_get_their_pictures_despite_a_kill():
    with server("hundreds") as (_, staff):
        wanted = {add(staff, n, 296, 128, room=8): rng.randbytes(37 * 128) for n in range(500)}
        set_pictures(staff, wanted)
        wake(wanted)

    with server("hundreds") as (process, staff):
        assert len(stale(staff)) == 500
        finish(staff, wanted)

        # Ten changed bytes, with a header each, fit in one piece.
        assert update(staff, {label: speckled(label.screen, 10) for label in wanted}) == 500
        process.terminate()
        assert process.wait(30) == 0


def the_largest_picture_arrives_and_a_longer_line_is_refused():
    with server("largest") as (process, staff):
        largest = add(staff, 2**32 - 1, 1024, 1024, room=17)
        update(staff, {largest: rng.randbytes(128 * 1024)})

        # Scattered changes make the most rectangles.
        for count in (1, 5_000, 60_000):
            update(staff, {largest: speckled(largest.screen, count)})

        assert command(staff, "SET 1 1.99 " + "A" * (256 << 10)) == "ERR too_long"
        process.terminate()
        assert process.wait(30) == 0


def a_killed_launch_reaches_all_of_its_labels_or_none():
    with server("launch") as (_, staff):
        for n in range(5000):
            assert command(staff, f"ADD {n} 296 128 {rng.randbytes(16).hex()}") == "OK"
            assert command(staff, f"SET {n} 1.99 {random_upload()}") == "OK"
        assert fill_draft(staff, "all", time.time() + 3600, 5000) == "OK"

    # The server is killed later and later, and at last after its reply.
    for delay in (0, 0.002, 0.005, 0.01, 0.02, None):
        with server("launch") as (_, staff):
            print("LAUNCH all", file=staff, flush=True)
            if delay is None:
                assert staff.readline() == "OK\n"
            else:
                time.sleep(delay)

        with server("launch") as (_, staff):
            [(_, state, count, _, _)] = map(str.split, listed(staff, "PROMOS"))
            assert count == "labels=5000" and (state == "running" or delay is not None)
            wants = {"draft": "wants=1.99", "running": "wants=1.49"}[state]
            assert [line.split()[3] for line in listed(staff, "LIST")] == [wants] * 5000
            if state == "running":
                break


a_bad_setting_is_named()
a_memory_limit_under_64_mb_is_refused()
hundreds_of_labels_get_their_pictures_despite_a_kill()
the_largest_picture_arrives_and_a_longer_line_is_refused()
a_killed_launch_reaches_all_of_its_labels_or_none()
