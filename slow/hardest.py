#!/usr/bin/env python3
"""Uploads the recording that takes the most work to detect, which has to fit a run's CPU time.

It has one block of each key and then a minute of faint noise, over and over, on a line whose minimum
gap is a minute. So each of the sixteen keys has to search all of the audio for a pause.

The gate's build isn't optimized, so run this by hand after `stet build`, with an empty database in
DATABASE_URL:

    PROGRAM=tmp/main PORT=8099 URL=http://127.0.0.1:8099 PYTHONPATH=test slow/hardest.py
"""
import math
import random
import struct
import time

from client import call, is_up, must, result_of, sign_up, start, upload_file, wait_for

MAX_AUDIO_BYTES = (64 << 20) - 11_000
# A run may use a minute, and a busy machine takes about twice as long.
MAX_SECONDS = 30
KEYS = "123A456B789C*0#D"
THRESHOLDS = {"min_blocks": 1, "min_gap_ms": 60_000}


def mu_law(sample):
    biased = abs(sample) + 132
    exponent = biased.bit_length() - 8
    return bytes([~((sample < 0) << 7 | exponent << 4 | biased >> exponent + 3 & 15) & 255])


def one_round():
    """Returns 16-bit samples at 8 kHz."""
    pairs = [(low, high) for low in (697, 770, 852, 941) for high in (1209, 1336, 1477, 1633)]
    keys = [round(10_000 * sum(math.sin(math.tau * hertz * at / 8000) for hertz in pair)) for pair in pairs for at in range(96)]
    return keys + random.Random(1).choices([-8, 8], k=96 * 5_010)


def wav_file(tag, width, frames):
    header = struct.pack("<4s4sIHHIIHH4sI", b"WAVE", b"fmt ", 16, tag, 1, 8000, 8000 * width, width, 8 * width, b"data", len(frames))
    return b"RIFF" + struct.pack("<I", len(header) + len(frames)) + header + frames


server = start()
try:
    wait_for("the server", is_up)
    line = sign_up("ann")
    must(200, call("PATCH", line, {"thresholds": THRESHOLDS}))
    frames = b"".join(map(mu_law, one_round()))
    rounds = MAX_AUDIO_BYTES // len(frames)
    began = time.monotonic()
    report = result_of(must(201, upload_file(line, wav_file(7, 1, frames * rounds), KEYS * rounds)))
    seconds = time.monotonic() - began
    print(f"the hardest recording took {seconds:.1f} s")
    assert seconds < MAX_SECONDS
    assert (report["status"], report["is_flagged"]) == ("done", False)
finally:
    server.terminate()
    server.wait()
