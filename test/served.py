"""Starts the built server and calls it, for the scripts beside this file."""
import contextlib
import json
import os
import subprocess
import tempfile
import time
import urllib.error
import urllib.request
import uuid

URL = os.environ["URL"]
ADMIN = {"email": "admin@example.com", "password": "a-long-password"}

# The longest that anyone should wait, even to preview or publish the costliest sheet.
MAX_SECONDS = 10

session = {}


def post(name, arguments):
    """Returns the reply's status and its body."""
    headers = {"Content-Type": "application/json", "Origin": URL, **session}
    headers["Idempotency-Key"] = str(uuid.uuid4())
    request = urllib.request.Request(f"{URL}/_calls/{name}", json.dumps(arguments).encode(), headers)
    try:
        with urllib.request.urlopen(request, timeout=60) as reply:
            if cookie := reply.headers["Set-Cookie"]:
                session["Cookie"] = cookie.split(";")[0]
            return reply.status, reply.read()
    except urllib.error.HTTPError as error:
        return error.code, error.read()


def call(name, /, **arguments):
    status, body = post(name, arguments)
    if status >= 300:
        raise SystemExit(f"{name}: {status} {body.decode()}")
    return json.loads(body or "null")


def stopwatch(send):
    """Returns what `send` does, and how many seconds that took."""
    began = time.monotonic()
    return send(), time.monotonic() - began


def timed(name, /, **arguments):
    """Like `call`, but prints how long it took, and fails if that's too long."""
    result, seconds = stopwatch(lambda: call(name, **arguments))
    print(f"{name}: {seconds:.3f} s")
    assert seconds < MAX_SECONDS, f"{name} took {seconds:.1f} s"
    return result


def wait_for_server():
    for _ in range(300):
        try:
            return urllib.request.urlopen(f"{URL}/healthz").close()
        except OSError:
            time.sleep(0.1)
    raise SystemExit("The server didn't start.")


@contextlib.contextmanager
def as_admin(data=None):
    """Runs a server and signs in to it. It has no data yet, unless that's in the folder `data`."""
    with tempfile.TemporaryDirectory() as empty:
        settings = {"DATA": data or empty, "ADMIN_EMAIL": ADMIN["email"], "ADMIN_PASSWORD": ADMIN["password"]}
        server = subprocess.Popen([os.environ["PROGRAM"]], env=os.environ | settings, stderr=subprocess.DEVNULL)
        try:
            wait_for_server()
            session.clear()
            call("account/sign_in", **ADMIN)
            yield
        finally:
            server.terminate()
            server.wait()
