#!/usr/bin/env python3
"""Fills the built server's memory with upcoming prices. Those that it accepted have to be shown."""
import itertools
import sys

sys.dont_write_bytecode = True
from harness import Refused, add, finish, offer_picture, rng, server, set_picture, update


def fill(staff, labels):
    """Sets upcoming prices until one is refused, and returns that reply."""
    replies = (
        offer_picture(staff, label, rng.randbytes(len(label.screen)), f"{year}-01-01T00:00:00Z")
        for year in itertools.count(9000) for label in labels)
    return next(reply for reply in replies if reply != "OK")


def check(megabytes, count, width, height):
    try:
        with server(f"{megabytes}-{count}", STET_MEMORY=f"{megabytes}M") as (_, staff):
            labels = [add(staff, n, width, height, room=17) for n in range(count)]
            update(staff, {label: label.screen for label in labels})
            wanted = {label: rng.randbytes(len(label.screen)) for label in labels}
            for label, pixels in wanted.items():
                set_picture(staff, label, pixels)

            reply = fill(staff, labels)
            assert reply == "ERR full", (megabytes, count, reply)
            finish(staff, wanted)
    except Refused as refused:
        assert megabytes < 64 and refused.args == (2,), (megabytes, refused)


check(32, 30, 1024, 1024)
check(24, 200, 296, 128)
check(32, 60, 800, 480)
check(48, 30, 1024, 1024)
check(64, 30, 1024, 1024)
