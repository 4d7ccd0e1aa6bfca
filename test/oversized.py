#!/usr/bin/env python3
"""Checks that a request that's as large as the server takes is answered or refused promptly.

Changes are made one at a time, so while one is slow nobody else can save. This takes a good call of
each export, and swells each of its texts and lists in turn.
"""
import itertools
import json
import pathlib
import re

from catalog import add_parts, part
from served import as_admin, call, post, stopwatch

# A request may have 2,000,000 bytes. These take under 0.2 s, which leaves room for a slow machine.
SIZE, MAX_SECONDS = 1_900_000, 3
PARTS = 60_000

# Their exports hand their arguments to Stet's library for accounts, or have none.
LEFT_OUT = {"account", "people", "reset", "sample"}


def good_calls(number, list_id):
    """The list has that part on each of its lines."""
    line, details = {"number": number, "quantity": 1}, {"description": "A part", "pack_size": 1}
    new_part = part(f"{number}-NEW")
    notice = {"verdict": "replaced", "replacements": [{"number": "0", "quantity": 1}], "reason": "Old"}
    row = {"line": 2, "old_part": number, "description": "Old", "replacement": {"number": "0", "quantity": 1}, "reason": "Old"}
    sheet = {"rows": [row], "reason": "Old"}
    return {
        "explaining/one_part": {"typed": number, "quantity": 1},
        "importing/preview": {"sheet": sheet},
        "importing/publish": {"sheet": sheet, "previewed": call("importing/preview", sheet=sheet)["fingerprint"]},
        "lists/add_lines": {"id": list_id, "lines": [line]},
        "lists/change_line": {"id": list_id, "line_id": 1, "change": {"was": line, "now": line}},
        "lists/correct": {"id": list_id, "wrong": number, "right": "0"},
        "lists/create": {"name": "New", "lines": [line]},
        "lists/delete": {"id": list_id, "revision": 1},
        "lists/mark_read": {"id": list_id, "cards": {"notices": [1], "changes": [1]}},
        "lists/mine": {},
        "lists/open": {"id": list_id},
        "lists/remove_line": {"id": list_id, "line": {"id": 1, **line}},
        "lists/rename": {"id": list_id, "name": {"was": "Long", "now": "New"}},
        "notices/newest": {"page": 1},
        "notices/publish": {"number": number, "latest_notice": None, "notice": notice},
        "parts/add": {"part": new_part},
        "parts/add_many": {"parts": [new_part]},
        "parts/browse": {"query": {"search": "part", "filter": "standing:current", "sort": "number"}},
        "parts/delete": {"number": number, "seen": details},
        "parts/open": {"typed": number},
        "parts/suggest": {"typed": "part"},
        "parts/update": {"number": number, "change": {"was": details, "now": details}},
    }


def exports():
    for file in (pathlib.Path(__file__).parent.parent / "src").glob("*.stet"):
        if file.stem not in LEFT_OUT:
            yield from (f"{file.stem}/{name}" for name in re.findall(r"^export \w+ (\w+)", file.read_text(), re.M))


def swellings(value):
    """Yields functions, each of which swells a different part of a value that has this shape."""
    if isinstance(value, str):
        yield lambda text: text.ljust(SIZE)
        yield lambda text: f"{text} " * (SIZE // (len(text) + 1))
        for mark in " ,":
            yield lambda text, mark=mark: mark.join(f"{text}{i}" for i in range(SIZE // (len(text) + 7)))
    elif isinstance(value, list) and isinstance(value[0], int):
        yield lambda _: list(range(SIZE // 8))
    elif isinstance(value, list):
        number = "old_part" if "old_part" in value[0] else "number"
        yield lambda items: [{**items[0], number: f"{i}"} for i in range(SIZE // (len(json.dumps(items)) + 4))]
        for swell in swellings(value[0]):
            yield lambda items, swell=swell: [swell(items[0])]
    elif isinstance(value, dict):
        for key in value:
            for swell in swellings(value[key]):
                yield lambda record, key=key, swell=swell: {**record, key: swell(record[key])}


def send_swollen(name, number, swell):
    """Makes one call, with a part and a list that no earlier call has changed."""
    call("parts/add", part=part(number))
    list_id = call("lists/create", name="Long", lines=[{"number": number, "quantity": 1}] * 999)
    arguments = swell(good_calls(number, list_id)[name])
    (status, _), seconds = stopwatch(lambda: post(name, arguments))
    for it in call("lists/mine"):
        call("lists/delete", id=it["id"], revision=call("lists/open", id=it["id"])["revision"])
    return status, seconds, re.sub(" {3,}", " …", json.dumps(arguments))[:150]


def check():
    shapes = good_calls("P", "")
    assert set(shapes) == set(exports()), "Give each export a call in good_calls."
    add_parts(part(f"{i}") for i in range(PARTS))

    fresh_parts, slow = (f"P{i}" for i in itertools.count()), []
    for name, shape in shapes.items():
        assert send_swollen(name, next(fresh_parts), lambda same: same)[0] == 200, f"{name} has no good call."
        for swell in swellings(shape):
            status, seconds, sent = send_swollen(name, next(fresh_parts), swell)
            assert status < 500 and status != 413, f"{name} gave {status}: {sent}"
            if seconds > MAX_SECONDS:
                slow.append(f"{name} took {seconds:.1f} s: {sent}")
    assert not slow, "\n".join(slow)


with as_admin():
    check()
