"""Starts the built server and calls it, for the scripts here and in slow/."""
import json
import os
import subprocess
import time
import urllib.error
import urllib.request
from contextlib import contextmanager

from sounds import wav_file

URL = os.environ["URL"]
token = None


def call(method, path, body=None, content_type="application/json"):
    if isinstance(body, dict):
        body = json.dumps(body).encode()
    headers = {"content-type": content_type}
    if token:
        headers["authorization"] = f"Bearer {token}"
    request = urllib.request.Request(URL + path, body, headers, method=method)
    try:
        with urllib.request.urlopen(request, timeout=120) as reply:
            return reply.status, json.load(reply)
    except urllib.error.HTTPError as refusal:
        return refusal.code, json.load(refusal)


def must(status, reply):
    assert reply[0] == status, reply
    return reply[1]


def wait_for(what, is_ready):
    deadline = time.monotonic() + 120
    while not is_ready():
        assert time.monotonic() < deadline, f"gave up waiting for {what}"
        time.sleep(0.05)


def is_up():
    try:
        return urllib.request.urlopen(URL + "/healthz", timeout=5).status == 200
    except OSError:
        return False


@contextmanager
def running_server():
    """Gives the server's process once it's up, and stops it afterward."""
    server = subprocess.Popen([os.environ["PROGRAM"]])
    try:
        wait_for("the server", is_up)
        yield server
    finally:
        server.terminate()
        server.wait()


@contextmanager
def timing(what):
    began = time.monotonic()
    yield
    print(f"{what} took {time.monotonic() - began:.1f} s")


def sign_up(name):
    """Makes the later calls as this new tester, and returns the path of their first line."""
    global token
    token = None
    token = must(200, call("POST", "/signup", {"name": name, "password": "a long password"}))["token"]
    return f"/lines/{must(201, call('POST', '/lines', {'name': 'Support'}))['id']}"


def upload(line, frames, expected):
    return upload_file(line, wav_file(frames), expected)


def upload_file(line, file, expected):
    part = '--boundary\r\ncontent-disposition: form-data; name="{}"{}\r\n\r\n'
    before = part.format("expected", "") + expected + "\r\n" + part.format("file", '; filename="a.wav"')
    body = before.encode() + file + b"\r\n--boundary--\r\n"
    return call("POST", f"{line}/recordings", body, "multipart/form-data; boundary=boundary")


def result_of(added):
    path = f"/recordings/{added['id']}"
    wait_for(path, lambda: must(200, call("GET", path))["status"] != "waiting")
    return must(200, call("GET", path))
