#!/usr/bin/env python3
"""Uploads the recording that takes the most work to detect, which has to fit a run's CPU time.

It has one block of each key and then a minute of faint noise, over and over, on a line whose minimum
gap is a minute. So each of the sixteen keys has to search all of the audio for a pause.

It's then made as hard to explain: over a hundred presses just fail the level, each by its own amount,
so that the trials of their thresholds have new pauses to search for. And the minute between rounds
is filled with a key that only the wide thresholds accept, so each block gets a second look.

Last, all eight tones sound throughout, and each key stands out once before the middle and once after.
So each key has to search all of the audio for a stop as well, and then takes in those inside it.

The gate's build isn't optimized, so run this by hand after `stet build`, with an empty database in
DATABASE_URL:

    PROGRAM=tmp/main PORT=8099 URL=http://127.0.0.1:8099 PYTHONPATH=test slow/hardest.py
"""
import math
import random
import resource
import struct

from client import call, is_up, must, result_of, sign_up, start, upload_file, wait_for

MAX_AUDIO_BYTES = (64 << 20) - 11_000
# A run may use a minute, and a busy machine takes about twice as long.
MAX_CPU_SECONDS = 30
KEYS = "123A456B789C*0#D"
THRESHOLDS = {"min_blocks": 1, "min_gap_ms": 60_000}


def mu_law(sample):
    biased = abs(sample) + 132
    exponent = biased.bit_length() - 8
    return bytes([~((sample < 0) << 7 | exponent << 4 | biased >> exponent + 3 & 15) & 255])


def a_law(sample):
    exponent = max(abs(sample).bit_length() - 8, 0)
    return bytes([((sample >= 0) << 7 | exponent << 4 | abs(sample) >> max(exponent + 3, 4) & 15) ^ 0x55])


def pcm(width):
    return lambda sample: (sample << 8 * (width - 2)).to_bytes(width, "little", signed=True)


# Each has its tag in a WAV file, and its encoder.
ENCODINGS = {
    "32-bit PCM": (1, pcm(4)),
    "24-bit PCM": (1, pcm(3)),
    "16-bit PCM": (1, pcm(2)),
    "8-bit PCM": (1, lambda sample: bytes([128 + (sample >> 8)])),
    "A-law": (6, a_law),
    "mu-law": (7, mu_law),
}


def one_round():
    """Returns 16-bit samples at 8 kHz."""
    pairs = [(low, high) for low in (697, 770, 852, 941) for high in (1209, 1336, 1477, 1633)]
    keys = [round(10_000 * sum(math.sin(math.tau * hertz * at / 8000) for hertz in pair)) for pair in pairs for at in range(96)]
    return keys + random.Random(1).choices([-8, 8], k=96 * 5_010)


def tones(key, low_db, high_db, blocks):
    row, column = divmod(KEYS.index(key), 4)
    pair = ((697, 770, 852, 941)[row], low_db), ((1209, 1336, 1477, 1633)[column], high_db)
    return [round(sum(32_768 * 10 ** (db / 20) * math.sin(math.tau * hertz * at / 8000) for hertz, db in pair)) for at in range(96 * blocks)]


def hardest_to_explain():
    """Returns mu-law frames, and the digits that are expected."""
    def encoded(samples):
        return b"".join(map(mu_law, samples))

    keys = encoded(one_round()[:96 * 16])
    doubtful = encoded(tones("D", -34, -46, 250)) * 20
    rounds = [
        keys + encoded(tones("1", -41 - at / 20, -41 - at / 20, 10)) + encoded([0] * 96) + doubtful
        for at in range(138)
    ]
    return b"".join(rounds), (KEYS + "1") * len(rounds)


def nested():
    """Returns mu-law frames, in which the first key is held around all of the others."""
    def second_of(key):
        row, column = divmod(KEYS.index(key), 4)
        parts = [(hertz, 2_600 if at in (row, 4 + column) else 1_040, at) for at, hertz in enumerate((697, 770, 852, 941, 1209, 1336, 1477, 1633))]
        return b"".join(mu_law(round(sum(size * math.sin(math.tau * hertz * at / 8000 + phase) for hertz, size, phase in parts))) for at in range(8000))

    *outer, middle = map(second_of, KEYS)
    return b"".join(outer) + middle * (MAX_AUDIO_BYTES // 8000 - 30) + b"".join(reversed(outer))


def wav_file(tag, width, frames):
    header = struct.pack("<4s4sIHHIIHH4sI", b"WAVE", b"fmt ", 16, tag, 1, 8000, 8000 * width, width, 8 * width, b"data", len(frames))
    return b"RIFF" + struct.pack("<I", len(header) + len(frames)) + header + frames


def cpu_seconds_for(name, file, expected, near_misses=0, thresholds=THRESHOLDS, heard=None):
    """Returns the CPU time of a new server, from its start until it has detected the file's digits."""
    before = resource.getrusage(resource.RUSAGE_CHILDREN).ru_utime
    server = start()
    try:
        wait_for("the server", is_up)
        line = sign_up(name)
        must(200, call("PATCH", line, {"thresholds": thresholds}))
        report = result_of(must(201, upload_file(line, file, expected)))
        assert (report["status"], report["is_flagged"]) == ("done", heard is not None)
        assert report["heard"] == (heard or expected)
        assert len(report["near_misses"]) == near_misses
    finally:
        server.terminate()
        server.wait()
    return resource.getrusage(resource.RUSAGE_CHILDREN).ru_utime - before


for number, (name, (tag, encode)) in enumerate(ENCODINGS.items()):
    frames = b"".join(map(encode, one_round()))
    rounds = MAX_AUDIO_BYTES // len(frames)
    file = wav_file(tag, len(encode(0)), frames * rounds)
    seconds = cpu_seconds_for(f"tester{number}", file, KEYS * rounds)
    print(f"the hardest recording in {name} takes {seconds:.0f} s of CPU time", flush=True)
    assert seconds < MAX_CPU_SECONDS

frames, expected = hardest_to_explain()
seconds = cpu_seconds_for("explainer", wav_file(7, 1, frames), expected, near_misses=100, heard=KEYS * 138)
print(f"the hardest recording to explain takes {seconds:.0f} s of CPU time", flush=True)
assert seconds < MAX_CPU_SECONDS

loose = {"min_purity_percent": 40, "min_gap_ms": 0}
seconds = cpu_seconds_for("nester", wav_file(7, 1, nested()), "12", thresholds=loose, heard="1")
print(f"the most deeply held keys take {seconds:.0f} s of CPU time", flush=True)
assert seconds < MAX_CPU_SECONDS
