"""Makes the audio for the scripts beside this file."""
import math

MAX_FORM_BYTES = 64 << 20
KEYS = "123A456B789C*0#D"
SILENCE = b"\x80"


def press(key, amplitude=40):
    """60 ms of the key and 60 ms of silence, as 8-bit samples at 8 kHz."""
    row, column = divmod(KEYS.index(key), 4)
    pair = [697, 770, 852, 941][row], [1209, 1336, 1477, 1633][column]
    waves = (sum(math.sin(math.tau * hertz * at / 8000) for hertz in pair) for at in range(480))
    return bytes(round(128 + amplitude * value) for value in waves) + SILENCE * 480


PRESSES = {key: press(key) for key in KEYS}


def dialed(keys):
    return b"".join(PRESSES[key] for key in keys)
