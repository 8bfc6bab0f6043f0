#!/usr/bin/env python3
"""Corrects the longest labels of the longest recordings, through the built server."""
import time

from client import call, is_up, must, result_of, sign_up, start, upload, wait_for
from sounds import KEYS, MAX_FORM_BYTES, SILENCE, dialed, press


def corrected(report, expected):
    began = time.monotonic()
    must(200, call("PATCH", f"/recordings/{report['id']}", {"expected": expected}))
    after = result_of(report)
    print(f"the correction took {time.monotonic() - began:.1f} s")
    assert all(after[field] == report[field] for field in ("run", "thresholds", "heard", "digits"))
    return after


server = start()
try:
    wait_for("the server", is_up)
    line = sign_up("ann")
    most = (KEYS * 625)[:10_000]
    lead = SILENCE * ((MAX_FORM_BYTES - 11_000 - len(dialed(most))) // 96 * 96)

    # With the most digits, a correction and back gives just what the upload did.
    mistyped = result_of(must(201, upload(line, lead + dialed(most), most[::-1])))
    assert len(mistyped["digits"]) == 10_000 and len(mistyped["differences"]) > 5_000
    mended = corrected(mistyped, most)
    assert (mended["is_flagged"], mended["differences"], mended["near_misses"]) == (False, [], [])
    assert corrected(mended, most[::-1]) == mistyped

    # All but the first digit are too faint, and only the new label expects them.
    faint = {key: press(key, 20) for key in KEYS}
    must(200, call("PATCH", line, {"thresholds": {"min_level_db": -13}}))
    samples = lead + dialed(most[0]) + b"".join(faint[key] for key in most[1:])
    report = corrected(result_of(must(201, upload(line, samples, most[0]))), most)
    assert (report["is_flagged"], len(report["differences"])) == (True, 9_999)
    assert "".join(miss["digit"] for miss in report["near_misses"]) == most[1:101]
finally:
    server.terminate()
    server.wait()
