#!/usr/bin/env python3
"""Runs the built server at its limits, with WAV files from Python's own writer."""
import time
from concurrent.futures import ThreadPoolExecutor

from client import call, must, result_of, running_server, sign_up, timing, upload, upload_file
from sounds import MAX_AUDIO_BYTES, MOST_DIGITS, SILENCE, dialed, held, longest_call, wav_file

with running_server() as server:
    line = sign_up("ann")

    # The longest recording has over two hours, and here ends with the most digits allowed.
    frames = longest_call()
    first_ms = len(frames) // 8 - 120 * 10_000
    with timing("the longest recording"):
        longest = must(201, upload(line, frames, MOST_DIGITS))
        report = result_of(longest)
    assert (report["status"], report["heard"], report["is_flagged"]) == ("done", MOST_DIGITS, False)
    assert [digit["start_ms"] for digit in report["digits"]] == [first_ms + 120 * at for at in range(10_000)]
    assert (report["differences"], report["near_misses"]) == ([], [])

    report = result_of(must(201, upload(line, dialed(MOST_DIGITS + "1"), MOST_DIGITS)))
    assert (report["status"], report["heard"], report["is_flagged"]) == ("too_many_digits", None, True)
    assert (report["differences"], report["near_misses"]) == (None, None)

    # A rerun that's killed as it works is finished by the next server.
    assert must(202, call("POST", f"{line}/rerun", {})) == {"recordings": 2}
    time.sleep(0.7)
    server.kill()

with running_server():
    with ThreadPoolExecutor(8) as pool:
        calls = [f"{number}#" for number in range(40)]
        added = list(pool.map(lambda keys: must(201, upload(line, dialed(keys), keys)), calls))
    assert [result_of(each)["heard"] for each in added] == calls

    report = result_of(longest)
    assert (report["run"], report["heard"]) == (2, MOST_DIGITS)

    # The search for a pause covers the most audio when a key is held just outside the twist limit.
    inside, outside = held("5", 40, 16, 500), held("5", 40, 10, 500)
    with timing("the longest press"):
        report = result_of(must(201, upload(line, inside + outside * (MAX_AUDIO_BYTES // len(outside)) + inside, "5")))
    assert (report["heard"], report["is_flagged"]) == ("5", False)

    # The largest file has the most tags, or leaves the most audio out.
    no_size = b"RIFF\0\0\0\0" + wav_file(dialed("1"))[8:]
    tagged = must(201, upload_file(line, no_size + b"JUNK\0\0\0\0" * (MAX_AUDIO_BYTES // 8), "1"))
    assert result_of(tagged)["heard"] == "1"
    assert must(400, upload_file(line, no_size + SILENCE * MAX_AUDIO_BYTES, "1"))["field"] == "file"

    # The most digits differ from as many others.
    with timing("the most differences"):
        report = result_of(must(201, upload(line, dialed("12" * 5_000), "3" * 10_000)))
    assert [(each["kind"], each["position"]) for each in report["differences"]] == [("wrong", at + 1) for at in range(10_000)]

    # The longest recording has the most digits again, and all but its first are too faint.
    must(200, call("PATCH", line, {"thresholds": {"min_level_db": -13}}))
    with timing("the most near misses"):
        added = must(201, upload(line, longest_call(later_amplitude=20), MOST_DIGITS))
        report = result_of(added)
    assert (report["heard"], len(report["differences"])) == (MOST_DIGITS[0], 9_999)
    assert "".join(miss["digit"] for miss in report["near_misses"]) == MOST_DIGITS[1:101]

    miss = report["near_misses"][-1]
    must(200, call("PATCH", line, {"thresholds": miss["needs"]}))
    must(202, call("POST", f"/recordings/{added['id']}/rerun", {}))
    assert any(digit["digit"] == miss["digit"] and digit["start_ms"] < miss["end_ms"] and miss["start_ms"] < digit["end_ms"] for digit in result_of(added)["digits"])

    for number in range(999):
        must(201, call("POST", "/lines", {"name": f"Line {number}"}))
    assert must(409, call("POST", "/lines", {"name": "One too many"}))["code"] == "over_quota"
