#!/usr/bin/env python3
"""Runs the built server with a large catalog and as many full lists as a buyer may keep.

It compares an order with one that's worked out here, and prints how long each screen's query takes.
"""
import collections
import json
import os
import random
import subprocess
import tempfile
import time
import urllib.error
import urllib.request
import uuid

URL = os.environ["URL"]
PARTS, NOTICES, LISTS, LINES = 20_000, 2_000, 100, 1_000
ADMIN = {"email": "admin@example.com", "password": "a-long-password"}

session = {}
rng = random.Random(1)


def call(name, /, **arguments):
    headers = {"Content-Type": "application/json", "Origin": URL, **session}
    headers["Idempotency-Key"] = str(uuid.uuid4())
    request = urllib.request.Request(f"{URL}/_calls/{name}", json.dumps(arguments).encode(), headers)
    try:
        with urllib.request.urlopen(request, timeout=60) as reply:
            if cookie := reply.headers["Set-Cookie"]:
                session["Cookie"] = cookie.split(";")[0]
            return json.loads(reply.read() or "null")
    except urllib.error.HTTPError as error:
        raise SystemExit(f"{name}: {error.code} {error.read().decode()}")


def timed(name, **arguments):
    began = time.monotonic()
    result = call(name, **arguments)
    print(f"{name}: {time.monotonic() - began:.3f} s")
    return result


def wait_for_server():
    for _ in range(300):
        try:
            return urllib.request.urlopen(f"{URL}/healthz").close()
        except OSError:
            time.sleep(0.1)
    raise SystemExit("The server didn't start.")


def fill_catalog():
    """Returns each part's pack size, and the replacements of those that have any."""
    pack_sizes = {f"P-{i}": rng.choice([1, 5, 12, 100]) for i in range(PARTS)}
    parts = [{"number": n, "description": f"Flange {n}", "pack_size": s} for n, s in pack_sizes.items()]
    for start in range(0, PARTS, 5_000):
        timed("parts/add_many", parts=parts[start : start + 5_000])

    replacements = {}
    for i in range(NOTICES):
        later = rng.sample(range(i + 400, i + 800), rng.choice([1, 1, 2]))
        replacements[f"P-{i}"] = [{"number": f"P-{j}", "quantity": rng.randint(1, 3)} for j in later]
        notice = {"verdict": "replaced", "replacements": replacements[f"P-{i}"], "reason": "Redesigned"}
        call("notices/publish", number=f"P-{i}", latest_notice=None, notice=notice)
    return pack_sizes, replacements


def expected_rows(lines, pack_sizes, replacements):
    needed = collections.Counter()
    waiting = [(line["number"], line["quantity"]) for line in lines]
    while waiting:
        number, pieces = waiting.pop()
        if number in replacements:
            waiting += [(it["number"], pieces * it["quantity"]) for it in replacements[number]]
        else:
            needed[number] += pieces
    return [(n, total, -(-total // pack_sizes[n]), -total % pack_sizes[n]) for n, total in sorted(needed.items())]


def check():
    call("account/sign_in", **ADMIN)
    pack_sizes, replacements = fill_catalog()
    for i in range(LISTS):
        lines = [{"number": f"P-{rng.randrange(4_000)}", "quantity": rng.randint(1, 500)} for _ in range(LINES)]
        list_id = call("lists/create", name=f"List {i}", lines=lines)

    rows = timed("lists/open", id=list_id)["order"]["rows"]
    shown = [(row["number"], row["needed"], row["packs"], row["surplus"]) for row in rows]
    assert shown == expected_rows(lines, pack_sizes, replacements)
    assert len(timed("lists/mine")) == LISTS
    assert timed("parts/browse", query={"search": "flange", "sort": "description"})["total"] == PARTS
    assert timed("parts/suggest", typed="p-19999")[0]["number"] == "P-19999"


with tempfile.TemporaryDirectory() as data:
    settings = {"DATA": data, "ADMIN_EMAIL": ADMIN["email"], "ADMIN_PASSWORD": ADMIN["password"]}
    server = subprocess.Popen([os.environ["PROGRAM"]], env=os.environ | settings, stderr=subprocess.DEVNULL)
    try:
        wait_for_server()
        check()
    finally:
        server.terminate()
        server.wait()
