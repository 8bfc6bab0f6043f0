#!/usr/bin/env python3
"""Uploads the recording that takes the most work to detect, which has to fit a run's CPU time.

It has one block of each key and then a minute of faint noise, over and over, on a line whose minimum
gap is a minute. So each of the sixteen keys has to search all of the audio for a pause.

It's then made as hard to explain: over a hundred presses just fail the level, each by its own amount,
so that the trials of their thresholds have new pauses to search for. And the minute between rounds
is filled with a key that only the wide thresholds accept, so each block gets a second look.

Last, all eight tones sound throughout, and each key stands out once before the middle and once after.
So each key has to search all of the audio for a stop as well, and then takes in those inside it.

The gate's build isn't optimized, so run this by hand after `stet build`, on an empty database:

    export PROGRAM=tmp/main PORT=8099 URL=http://127.0.0.1:8099 PYTHONPATH=test
    DATA=$(mktemp -d) kit/bin/with-database slow/hardest.py
"""
import random
import resource

from client import call, must, result_of, running_server, sign_up, upload_file
from sounds import A_LAW, BLOCK_SAMPLES, HIGH_HERTZ, KEYS, LOW_HERTZ, MAX_AUDIO_BYTES, MU_LAW, PCM
from sounds import amplitude_of, hertz_of, key_tones, sines, wav_file

# A run may use a minute, and a busy machine takes about twice as long.
MAX_CPU_SECONDS = 30
THRESHOLDS = {"min_blocks": 1, "min_gap_ms": 60_000}


def mu_law(sample):
    biased = abs(sample) + 132
    exponent = biased.bit_length() - 8
    return bytes([~((sample < 0) << 7 | exponent << 4 | biased >> exponent + 3 & 15) & 255])


def a_law(sample):
    exponent = max(abs(sample).bit_length() - 8, 0)
    return bytes([((sample >= 0) << 7 | exponent << 4 | abs(sample) >> max(exponent + 3, 4) & 15) ^ 0x55])


def pcm(width):
    return lambda sample: (sample << 8 * (width - 2)).to_bytes(width, "little", signed=True)


# Each has its tag in a WAV file, and its encoder.
ENCODINGS = {
    "32-bit PCM": (PCM, pcm(4)),
    "24-bit PCM": (PCM, pcm(3)),
    "16-bit PCM": (PCM, pcm(2)),
    "8-bit PCM": (PCM, lambda sample: bytes([128 + (sample >> 8)])),
    "A-law": (A_LAW, a_law),
    "mu-law": (MU_LAW, mu_law),
}


def mu_law_frames(samples):
    return b"".join(map(mu_law, samples))


def block_of_each_key():
    return [sample for key in KEYS for sample in key_tones(key, 10_000, 10_000, 12)]


def one_round():
    """Returns 16-bit samples."""
    return block_of_each_key() + random.Random(1).choices([-8, 8], k=BLOCK_SAMPLES * 5_010)


def hardest_to_explain():
    """Returns mu-law frames, and the digits that are expected."""
    keys = block_of_each_key()
    doubtful = mu_law_frames(key_tones("D", amplitude_of(-34), amplitude_of(-46), 3_000)) * 20
    faint = [amplitude_of(-41 - at / 20) for at in range(138)]
    rounds = [mu_law_frames(keys + key_tones("1", each, each, 120) + [0] * BLOCK_SAMPLES) + doubtful for each in faint]
    return b"".join(rounds), (KEYS + "1") * len(rounds)


def nested():
    """Returns mu-law frames, in which the first key is held around all of the others."""
    def second_of(key):
        parts = [(hertz, 2_600 if hertz in hertz_of(key) else 1_040, at) for at, hertz in enumerate(LOW_HERTZ + HIGH_HERTZ)]
        return mu_law_frames(sines(parts, 1_000))

    *outer, middle = map(second_of, KEYS)
    return b"".join(outer) + middle * (MAX_AUDIO_BYTES // len(middle) - 30) + b"".join(reversed(outer))


def cpu_seconds_for(name, file, expected, near_misses=0, thresholds=THRESHOLDS, heard=None):
    """Returns the CPU time of a new server, from its start until it has detected the file's digits."""
    before = resource.getrusage(resource.RUSAGE_CHILDREN).ru_utime
    with running_server():
        line = sign_up(name)
        must(200, call("PATCH", line, {"thresholds": thresholds}))
        report = result_of(must(201, upload_file(line, file, expected)))
        assert (report["status"], report["is_flagged"]) == ("done", heard is not None)
        assert report["heard"] == (heard or expected)
        assert len(report["near_misses"]) == near_misses
    return resource.getrusage(resource.RUSAGE_CHILDREN).ru_utime - before


for number, (name, (tag, encode)) in enumerate(ENCODINGS.items()):
    frames = b"".join(map(encode, one_round()))
    rounds = MAX_AUDIO_BYTES // len(frames)
    file = wav_file(frames * rounds, len(encode(0)), tag)
    seconds = cpu_seconds_for(f"tester{number}", file, KEYS * rounds)
    print(f"the hardest recording in {name} takes {seconds:.0f} s of CPU time", flush=True)
    assert seconds < MAX_CPU_SECONDS

frames, expected = hardest_to_explain()
seconds = cpu_seconds_for("explainer", wav_file(frames, tag=MU_LAW), expected, near_misses=100, heard=KEYS * 138)
print(f"the hardest recording to explain takes {seconds:.0f} s of CPU time", flush=True)
assert seconds < MAX_CPU_SECONDS

loose = {"min_purity_percent": 40, "min_gap_ms": 0}
seconds = cpu_seconds_for("nester", wav_file(nested(), tag=MU_LAW), "12", thresholds=loose, heard="1")
print(f"the most deeply held keys take {seconds:.0f} s of CPU time", flush=True)
assert seconds < MAX_CPU_SECONDS
