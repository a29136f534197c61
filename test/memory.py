#!/usr/bin/env python3
"""Fills the built server's memory with upcoming prices. Those that it accepted have to be shown."""
import concurrent.futures
import os
import sys

sys.dont_write_bytecode = True
from harness import (
    add, finish, first_refusal, rng, server, set_picture, set_pictures, sign_in, speckled, stale,
    try_set_picture, update, wake)


def showing_white(staff, count, width, height, room):
    """Adds labels that each confirm a white picture."""
    labels = [add(staff, n, width, height, room) for n in range(count)]
    update(staff, {label: label.screen for label in labels})
    return labels


def scattered(size):
    """A change that takes about the most rectangles, and so the most memory to work out."""
    return bytes(rng.choices([0, 1], [11, 1], k=size))


def upcoming(labels):
    """Returns an iterator of 15 starts for each label, going round them. People can share it."""
    starts = [f"{year}-01-01T00:00:00Z" for year in range(9000, 9015)]
    return iter([(label, start) for start in starts for label in labels])


def try_prices(staff, prices):
    """Sets each with a picture of its own, and yields the replies."""
    for label, start in prices:
        yield try_set_picture(staff, label, os.urandom(len(label.screen)), start)


def fill_together(labels, people):
    """Has each person set upcoming prices until one is refused, and returns those replies."""
    prices, everyone = upcoming(labels), [sign_in() for _ in range(people)]
    with concurrent.futures.ThreadPoolExecutor(people) as pool:
        return set(pool.map(lambda staff: first_refusal(try_prices(staff, prices)), everyone))


def accepted_prices_are_shown(megabytes, count, width, height, draw=rng.randbytes, people=1):
    folder = f"{megabytes}M-{count}x{width}x{height}-{people}"
    with server(folder, STET_MEMORY=f"{megabytes}M") as (_, staff):
        labels = showing_white(staff, count, width, height, room=17)
        wanted = {label: draw(len(label.screen)) for label in labels}
        set_pictures(staff, wanted)
        replies = fill_together(labels, people)
        assert replies == {"ERR full"}, (folder, replies)
        finish(staff, wanted)


def a_sale_is_listed_until_it_is_shown():
    with server("sale", STET_MEMORY="80M") as (_, staff):
        labels = showing_white(staff, 800, 296, 128, room=8)
        wanted = {label: speckled(label.screen, 1) for label in labels}
        set_pictures(staff, wanted)
        for label in labels:
            set_picture(staff, label, label.screen, "8999-01-01T00:00:00Z")

        assert set(try_prices(staff, upcoming(labels))) == {"OK", "ERR full"}
        wake(wanted)
        assert len(stale(staff)) == len(labels)
        finish(staff, wanted)


# The smallest limit is enough for the costliest change, and with many people at work.
accepted_prices_are_shown(64, 30, 1024, 1024)
accepted_prices_are_shown(64, 25, 1024, 1024, scattered, people=20)
accepted_prices_are_shown(65, 25, 1024, 1024, scattered, people=20)
accepted_prices_are_shown(64, 100, 800, 480, people=20)
accepted_prices_are_shown(64, 800, 296, 128, people=20)

a_sale_is_listed_until_it_is_shown()
