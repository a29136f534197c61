#!/usr/bin/env python3
"""Fills the built server's memory with drafts of promotions."""
import itertools
import sys
import time

sys.dont_write_bytecode = True
from harness import (
    PIECE, add, command, fill_draft, first_refusal, listed, promo, rng, server, set_pictures, wake,
    written)


def awaiting_prices(staff, count):
    """Adds labels with a price that they have yet to collect, and returns what each shows now."""
    labels = [add(staff, n, 296, 128, room=8) for n in range(count)]
    set_pictures(staff, {label: rng.randbytes(37 * 128) for label in labels})
    return {label: label.screen for label in labels}


def fill_with_drafts(staff, ends, count):
    replies = (fill_draft(staff, name, ends, count) for name in itertools.count())
    assert first_refusal(replies) == "ERR full"


def drafts_give_their_memory_back_though_no_label_wakes():
    with server("drafts", STET_MEMORY="64M") as (_, staff):
        began = time.time()
        screens = awaiting_prices(staff, 800)
        ends = time.time() + 10 + 10 * (time.time() - began)  # A slower machine gets longer.
        fill_with_drafts(staff, ends, 800)
        assert promo(staff, "0", ends) == "ERR exists"
        assert set(wake(screens)) == {PIECE}
        assert promo(staff, "more", ends) == "ERR full"
        assert len(listed(staff, "READY 0")) == 800
        assert command(staff, "DROP 0 7") == "OK"

        time.sleep(ends - time.time())
        assert command(staff, "PROMOS") == "OK 0"
        assert fill_draft(staff, "0", ends + 3600, 800) == "OK"
        assert command(staff, "LAUNCH 0") == "OK"


def an_end_is_moved_with_memory_full_and_survives_a_kill():
    with server("until", STET_MEMORY="64M") as (_, staff):
        screens = awaiting_prices(staff, 800)
        now = int(time.time())
        assert fill_draft(staff, "week", now + 600, 800) == "OK"
        assert command(staff, "LAUNCH week") == "OK"
        fill_with_drafts(staff, now + 600, 800)
        assert command(staff, f"UNTIL week {written(now + 900)}") == "OK"
        assert set(wake(screens)) == {PIECE}

    with server("until", STET_MEMORY="64M") as (_, staff):
        end = written(now + 900).replace("+00:00", ".000Z")
        assert listed(staff, "PROMOS")[-1].split() == [
            "week", "running", "labels=800", "starts=2000-01-01T00:00:00.000Z", f"ends={end}"]


drafts_give_their_memory_back_though_no_label_wakes()
an_end_is_moved_with_memory_full_and_survives_a_kill()
