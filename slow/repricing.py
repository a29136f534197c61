#!/usr/bin/env python3
"""Gives 5,000 labels of 800x480 new photos, while each wakes by its own clock. It takes about five
minutes on 4 cores. Run it in an empty folder, with PROGRAM and PORT set as for the scripts in test/.
"""
import collections
import pathlib
import sys
import time

sys.dont_write_bytecode = True
sys.path.insert(0, str(pathlib.Path(__file__).resolve().parent.parent / "test"))
from harness import PIECE, Radio, add, repriced, rng, server, set_picture

with server() as (_, staff):
    wanted = repriced(staff, 5000, 800, 480)
    start = time.monotonic()
    wakes_at = {label: start + rng.uniform(0, 60) for label in wanted}

    small = add(staff, 5000, 296, 128, room=4)
    wanted[small], wakes_at[small] = rng.randbytes(37 * 128), start + 60
    set_picture(staff, small, wanted[small])

    radio, piece_counts = Radio(wanted), collections.Counter()
    while wakes_at:
        now = time.monotonic()
        assert now < start + 900, f"{len(wakes_at)} labels don't show their price"
        assert now < start + 180 or small not in wakes_at, "the small label doesn't show its price"
        for label in [label for label, moment in wakes_at.items() if moment <= now]:
            radio.wake(label)
            wakes_at[label], piece_counts[label] = now + 2, 0

        # A label stops listening once it has no more room, and wakes again a second later.
        for label, reply in radio.listen(0.01):
            piece_counts[label] += 1
            if label.screen == wanted[label]:
                del wakes_at[label]
                if label is small:
                    print(f"the small label took {now - start - 60:.0f} s", flush=True)
            elif reply[0] != PIECE or piece_counts[label] == label.room:
                wakes_at[label] = time.monotonic() + 1

    print(f"all took {now - start:.0f} s")
    assert radio.late_count == 0, f"{radio.late_count} replies came after a second"
