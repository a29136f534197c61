#!/usr/bin/env python3
"""Fills the built server's memory with upcoming prices. Those that it accepted have to be shown."""
import concurrent.futures
import itertools
import os
import sys

sys.dont_write_bytecode = True
from harness import Refused, add, finish, offer_picture, rng, server, set_picture, sign_in, update


def fill(labels, people):
    """Has each person set upcoming prices until one is refused, and returns those replies."""
    turns = itertools.count()

    def work(staff):
        while True:
            year, at = divmod(next(turns), len(labels))
            pixels = os.urandom(len(labels[at].screen))
            reply = offer_picture(staff, labels[at], pixels, f"{9000 + year}-01-01T00:00:00Z")
            if reply != "OK":
                return reply

    with concurrent.futures.ThreadPoolExecutor(people) as pool:
        return set(pool.map(work, [sign_in() for _ in range(people)]))


def scattered(size):
    """A change that takes about the most rectangles, and so the most memory to work out."""
    return bytes(rng.choices([0, 1], [11, 1], k=size))


def check(megabytes, count, width, height, draw=rng.randbytes, people=1):
    case = f"{megabytes}M-{count}x{width}x{height}-{people}"
    try:
        with server(case, STET_MEMORY=f"{megabytes}M") as (_, staff):
            labels = [add(staff, n, width, height, room=17) for n in range(count)]
            update(staff, {label: label.screen for label in labels})
            wanted = {label: draw(len(label.screen)) for label in labels}
            for label, pixels in wanted.items():
                set_picture(staff, label, pixels)

            replies = fill(labels, people)
            assert replies == {"ERR full"}, (case, replies)
            finish(staff, wanted)
    except Refused as refused:
        assert megabytes < 64 and refused.args == (2,), (case, refused)


check(32, 30, 1024, 1024)
check(24, 200, 296, 128)
check(32, 60, 800, 480)
check(48, 30, 1024, 1024)
check(64, 30, 1024, 1024)

# Any limit is either refused or enough, for the costliest change, and with many people at work.
for megabytes in (*range(16, 64, 8), 63, 64, 65):
    check(megabytes, 25, 1024, 1024, scattered, people=20)
check(64, 100, 800, 480, people=20)
check(64, 800, 296, 128, people=20)
