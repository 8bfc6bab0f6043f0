"""Makes the audio for the scripts here and in slow/. All of it is mono, at 8 kHz."""
import io
import math
import wave

RATE = 8000
BLOCK_SAMPLES = 96
KEYS = "123A456B789C*0#D"
LOW_HERTZ = (697, 770, 852, 941)
HIGH_HERTZ = (1209, 1336, 1477, 1633)

# The tags that a WAV file has for its encodings.
PCM, A_LAW, MU_LAW = 1, 6, 7

# This leaves room in the largest form for the longest label.
MAX_AUDIO_BYTES = (64 << 20) - 11_000
MOST_DIGITS = KEYS * 625


def hertz_of(key):
    row, column = divmod(KEYS.index(key), 4)
    return LOW_HERTZ[row], HIGH_HERTZ[column]


def sines(parts, ms):
    """Returns the samples of some sine waves, each of which is (hertz, amplitude, phase)."""
    return [
        round(sum(amplitude * math.sin(math.tau * hertz * at / RATE + phase) for hertz, amplitude, phase in parts))
        for at in range(ms * RATE // 1000)
    ]


def key_tones(key, low_amplitude, high_amplitude, ms):
    low, high = hertz_of(key)
    return sines([(low, low_amplitude, 0), (high, high_amplitude, 0)], ms)


def amplitude_of(db):
    """It's on a scale of 16 bits."""
    return 32_768 * 10 ** (db / 20)


def wav_file(frames, width=1, tag=PCM):
    """The header comes from Python's own writer. That only knows PCM, so its tag is replaced."""
    file = io.BytesIO()
    with wave.open(file, "wb") as writer:
        writer.setparams((1, width, RATE, 0, "NONE", ""))
        writer.writeframes(frames)
    file.seek(20)
    file.write(tag.to_bytes(2, "little"))
    return file.getvalue()


# The rest are frames of 8-bit PCM, which fits the most sound in a file.
SILENCE = b"\x80"


def held(key, low_amplitude, high_amplitude, ms):
    return bytes(128 + sample for sample in key_tones(key, low_amplitude, high_amplitude, ms))


def dialed(keys, amplitude=40):
    """Each key has 60 ms of its tones, and 60 ms of silence."""
    presses = {key: held(key, amplitude, amplitude, 60) + SILENCE * 480 for key in set(keys)}
    return b"".join(presses[key] for key in keys)


def longest_call(later_amplitude=40):
    """Over two hours, which end with the most digits allowed. Those after the first may be fainter."""
    presses = dialed(MOST_DIGITS[0]) + dialed(MOST_DIGITS[1:], later_amplitude)
    return SILENCE * ((MAX_AUDIO_BYTES - len(presses)) // BLOCK_SAMPLES * BLOCK_SAMPLES) + presses
