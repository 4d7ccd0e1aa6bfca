#!/usr/bin/env python3
"""Checks that a request that's as large as the server takes is answered or refused promptly.

Changes are made one at a time, so while one is slow nobody else can save.
"""
import time

from served import as_admin, call, post

# A request may have 2,000,000 bytes. These take under 0.2 s, which leaves room for a slow machine.
SIZE, MAX_SECONDS = 1_900_000, 3


def check_prompt(name, **arguments):
    began = time.monotonic()
    post(name, arguments)
    seconds = time.monotonic() - began
    if seconds > MAX_SECONDS:
        slow.append(f"{name} took {seconds:.1f} s: {str(arguments)[:150]}")


slow = []
with as_admin():
    list_id = call("lists/create", name="Full", lines=[{"number": "A", "quantity": 1}] * 1_000)
    check_prompt("lists/correct", id=list_id, wrong="A", right="A" + " " * SIZE)
    check_prompt("parts/browse", query={"search": " ".join(f"w{i}" for i in range(SIZE // 8))})

assert not slow, "\n".join(slow)
