#!/usr/bin/env python3
"""Runs the built server at its limits, with WAV files from Python's own writer."""
import io
import json
import math
import os
import subprocess
import time
import urllib.error
import urllib.request
import wave
from concurrent.futures import ThreadPoolExecutor

URL = os.environ["URL"]
MAX_FORM_BYTES = 64 << 20
KEYS = "123A456B789C*0#D"
SILENCE = b"\x80"
token = None


def call(method, path, body=None, content_type="application/json"):
    if isinstance(body, dict):
        body = json.dumps(body).encode()
    headers = {"content-type": content_type}
    if token:
        headers["authorization"] = f"Bearer {token}"
    request = urllib.request.Request(URL + path, body, headers, method=method)
    try:
        with urllib.request.urlopen(request, timeout=120) as reply:
            return reply.status, json.load(reply)
    except urllib.error.HTTPError as refusal:
        return refusal.code, json.load(refusal)


def must(status, reply):
    assert reply[0] == status, reply
    return reply[1]


def wait_for(what, is_ready):
    deadline = time.monotonic() + 120
    while not is_ready():
        assert time.monotonic() < deadline, f"gave up waiting for {what}"
        time.sleep(0.05)


def is_up():
    try:
        return urllib.request.urlopen(URL + "/healthz", timeout=5).status == 200
    except OSError:
        return False


def start():
    return subprocess.Popen([os.environ["PROGRAM"]])


def press(key):
    """60 ms of the key and 60 ms of silence, as 8-bit samples at 8 kHz."""
    row, column = divmod(KEYS.index(key), 4)
    pair = [697, 770, 852, 941][row], [1209, 1336, 1477, 1633][column]
    waves = (sum(math.sin(math.tau * hertz * at / 8000) for hertz in pair) for at in range(480))
    return bytes(round(128 + 40 * value) for value in waves) + SILENCE * 480


PRESSES = {key: press(key) for key in KEYS}


def upload(line, samples, expected):
    file = io.BytesIO()
    with wave.open(file, "wb") as writer:
        writer.setparams((1, 1, 8000, 0, "NONE", ""))
        writer.writeframes(samples)
    part = '--boundary\r\ncontent-disposition: form-data; name="{}"{}\r\n\r\n'
    before = part.format("expected", "") + expected + "\r\n" + part.format("file", '; filename="a.wav"')
    body = before.encode() + file.getvalue() + b"\r\n--boundary--\r\n"
    return call("POST", f"{line}/recordings", body, "multipart/form-data; boundary=boundary")


def dialed(keys):
    return b"".join(PRESSES[key] for key in keys)


def result_of(added):
    path = f"/recordings/{added['id']}"
    wait_for(path, lambda: must(200, call("GET", path))["status"] != "waiting")
    return must(200, call("GET", path))


server = start()
try:
    wait_for("the server", is_up)
    token = must(200, call("POST", "/signup", {"name": "ann", "password": "a long password"}))["token"]
    line = f"/lines/{must(201, call('POST', '/lines', {'name': 'Support'}))['id']}"

    # The longest recording has over two hours, and here ends with the most digits allowed.
    most = (KEYS * 625)[:10_000]
    lead = (MAX_FORM_BYTES - 11_000 - len(dialed(most))) // 96 * 96
    began = time.monotonic()
    longest = must(201, upload(line, SILENCE * lead + dialed(most), most))
    report = result_of(longest)
    print(f"the longest recording took {time.monotonic() - began:.1f} s")
    assert (report["status"], report["heard"], report["is_flagged"]) == ("done", most, False)
    assert [digit["start_ms"] for digit in report["digits"]] == [lead // 8 + 120 * at for at in range(10_000)]

    report = result_of(must(201, upload(line, dialed(most + "1"), most)))
    assert (report["status"], report["heard"], report["is_flagged"]) == ("too_many_digits", None, True)

    # A rerun that's killed as it works is finished by the next server.
    assert must(202, call("POST", f"{line}/rerun", {})) == {"recordings": 2}
    time.sleep(0.7)
    server.kill()
    server.wait()
    server = start()
    wait_for("the server", is_up)

    with ThreadPoolExecutor(8) as pool:
        calls = [f"{number}#" for number in range(40)]
        added = list(pool.map(lambda keys: must(201, upload(line, dialed(keys), keys)), calls))
    assert [result_of(each)["heard"] for each in added] == calls

    report = result_of(longest)
    assert (report["run"], report["heard"]) == (2, most)

    # The search for a pause covers the most audio when a key is held just outside the twist limit.
    def held(high, samples):
        return bytes(round(128 + 40 * math.sin(math.tau * 770 * at / 8000) + high * math.sin(math.tau * 1336 * at / 8000)) for at in range(samples))

    began = time.monotonic()
    inside, outside = held(16, 4000), held(10, 4000)
    report = result_of(must(201, upload(line, inside + outside * (MAX_FORM_BYTES // 4000 - 3) + inside, "5")))
    print(f"the longest press took {time.monotonic() - began:.1f} s")
    assert (report["heard"], report["is_flagged"]) == ("5", False)

    for number in range(999):
        must(201, call("POST", "/lines", {"name": f"Line {number}"}))
    assert must(409, call("POST", "/lines", {"name": "One too many"}))["code"] == "over_quota"
finally:
    server.terminate()
    server.wait()
