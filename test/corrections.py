#!/usr/bin/env python3
"""Corrects the longest labels of the longest recordings, through the built server."""
from client import call, must, result_of, running_server, sign_up, timing, upload
from sounds import MOST_DIGITS, longest_call


def corrected(report, expected):
    with timing("the correction"):
        must(200, call("PATCH", f"/recordings/{report['id']}", {"expected": expected}))
        after = result_of(report)
    assert all(after[field] == report[field] for field in ("run", "thresholds", "heard", "digits"))
    return after


with running_server():
    line = sign_up("ann")

    # With the most digits, a correction and back gives just what the upload did.
    mistyped = result_of(must(201, upload(line, longest_call(), MOST_DIGITS[::-1])))
    assert len(mistyped["digits"]) == 10_000 and len(mistyped["differences"]) > 5_000
    mended = corrected(mistyped, MOST_DIGITS)
    assert (mended["is_flagged"], mended["differences"], mended["near_misses"]) == (False, [], [])
    assert corrected(mended, MOST_DIGITS[::-1]) == mistyped

    # All but the first digit are too faint, and only the new label expects them.
    must(200, call("PATCH", line, {"thresholds": {"min_level_db": -13}}))
    report = corrected(result_of(must(201, upload(line, longest_call(later_amplitude=20), MOST_DIGITS[0]))), MOST_DIGITS)
    assert (report["is_flagged"], len(report["differences"])) == (True, 9_999)
    assert "".join(miss["digit"] for miss in report["near_misses"]) == MOST_DIGITS[1:101]
