#!/usr/bin/env python3
"""Wakes more labels at once than the built server can answer while they listen."""
import sys

sys.dont_write_bytecode = True
from harness import Radio, repriced, server

with server() as (_, staff):
    unanswered = repriced(staff, 2400, 800, 480)
    radio = Radio(unanswered)
    for _ in range(10):
        for label in unanswered:
            radio.wake(label)
        radio.listen(2)
        assert radio.late_count == 0, f"{radio.late_count} replies came after a second"
        unanswered = [label for label in unanswered if not label.pieces]
        if not unanswered:
            break

    assert not unanswered, f"{len(unanswered)} labels got no pieces in ten tries"
