#!/usr/bin/env python3
"""Runs the built server at its limits, with WAV files from Python's own writer."""
import math
import struct
import time
from concurrent.futures import ThreadPoolExecutor

from client import call, is_up, must, result_of, sign_up, start, upload, upload_file, wait_for
from sounds import KEYS, MAX_FORM_BYTES, SILENCE, dialed, press

server = start()
try:
    wait_for("the server", is_up)
    line = sign_up("ann")

    # The longest recording has over two hours, and here ends with the most digits allowed.
    most = (KEYS * 625)[:10_000]
    lead = (MAX_FORM_BYTES - 11_000 - len(dialed(most))) // 96 * 96
    began = time.monotonic()
    longest = must(201, upload(line, SILENCE * lead + dialed(most), most))
    report = result_of(longest)
    print(f"the longest recording took {time.monotonic() - began:.1f} s")
    assert (report["status"], report["heard"], report["is_flagged"]) == ("done", most, False)
    assert [digit["start_ms"] for digit in report["digits"]] == [lead // 8 + 120 * at for at in range(10_000)]
    assert (report["differences"], report["near_misses"]) == ([], [])

    report = result_of(must(201, upload(line, dialed(most + "1"), most)))
    assert (report["status"], report["heard"], report["is_flagged"]) == ("too_many_digits", None, True)
    assert (report["differences"], report["near_misses"]) == (None, None)

    # A rerun that's killed as it works is finished by the next server.
    assert must(202, call("POST", f"{line}/rerun", {})) == {"recordings": 2}
    time.sleep(0.7)
    server.kill()
    server.wait()
    server = start()
    wait_for("the server", is_up)

    with ThreadPoolExecutor(8) as pool:
        calls = [f"{number}#" for number in range(40)]
        added = list(pool.map(lambda keys: must(201, upload(line, dialed(keys), keys)), calls))
    assert [result_of(each)["heard"] for each in added] == calls

    report = result_of(longest)
    assert (report["run"], report["heard"]) == (2, most)

    # The search for a pause covers the most audio when a key is held just outside the twist limit.
    def held(high, samples):
        return bytes(round(128 + 40 * math.sin(math.tau * 770 * at / 8000) + high * math.sin(math.tau * 1336 * at / 8000)) for at in range(samples))

    began = time.monotonic()
    inside, outside = held(16, 4000), held(10, 4000)
    report = result_of(must(201, upload(line, inside + outside * (MAX_FORM_BYTES // 4000 - 3) + inside, "5")))
    print(f"the longest press took {time.monotonic() - began:.1f} s")
    assert (report["heard"], report["is_flagged"]) == ("5", False)

    # The largest file has the most tags, or leaves the most audio out.
    header = b"RIFF\0\0\0\0WAVEfmt " + struct.pack("<IHHIIHH4sI", 16, 1, 1, 8000, 8000, 1, 8, b"data", 960)
    room = MAX_FORM_BYTES - 11_000
    tagged = must(201, upload_file(line, header + dialed("1") + b"JUNK\0\0\0\0" * (room // 8), "1"))
    assert result_of(tagged)["heard"] == "1"
    assert must(400, upload_file(line, header + dialed("1") + SILENCE * room, "1"))["field"] == "file"

    # The most digits differ from as many others.
    began = time.monotonic()
    report = result_of(must(201, upload(line, dialed("12" * 5_000), "3" * 10_000)))
    print(f"the most differences took {time.monotonic() - began:.1f} s")
    assert [(each["kind"], each["position"]) for each in report["differences"]] == [("wrong", at + 1) for at in range(10_000)]

    # The longest recording has the most digits again, and all but its first are too faint.
    began = time.monotonic()
    faint = {key: press(key, 20) for key in KEYS}
    must(200, call("PATCH", line, {"thresholds": {"min_level_db": -13}}))
    added = must(201, upload(line, SILENCE * lead + dialed(most[0]) + b"".join(faint[key] for key in most[1:]), most))
    report = result_of(added)
    print(f"the most near misses took {time.monotonic() - began:.1f} s")
    assert (report["heard"], len(report["differences"])) == (most[0], 9_999)
    assert "".join(miss["digit"] for miss in report["near_misses"]) == most[1:101]

    miss = report["near_misses"][-1]
    must(200, call("PATCH", line, {"thresholds": miss["needs"]}))
    must(202, call("POST", f"/recordings/{added['id']}/rerun", {}))
    assert any(digit["digit"] == miss["digit"] and digit["start_ms"] < miss["end_ms"] and miss["start_ms"] < digit["end_ms"] for digit in result_of(added)["digits"])

    for number in range(999):
        must(201, call("POST", "/lines", {"name": f"Line {number}"}))
    assert must(409, call("POST", "/lines", {"name": "One too many"}))["code"] == "over_quota"
finally:
    server.terminate()
    server.wait()
