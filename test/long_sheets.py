#!/usr/bin/env python3
"""Checks that the built server previews and publishes the longest sheets, and the costliest, in time."""
import tempfile
import time

from served import as_admin, call, post

# README.md's limit on rows, and the ticket's on time.
ROWS, MAX_SECONDS = 5_000, 10

LONGEST_REASON = "𠮷" * 500


def sheet_of(links, reason="2027 price book", **cells):
    """Each link is an old part and its replacement, or None."""
    rows = [
        {"line": i + 2, "old_part": old, "replacement": new and {"number": new, "quantity": 1}, "description": "Old", **cells}
        for i, (old, new) in enumerate(links)
    ]
    return {"rows": rows, "reason": reason}


def timed(name, **arguments):
    began = time.monotonic()
    result = call(name, **arguments)
    seconds = time.monotonic() - began
    print(f"{name}: {seconds:.2f} s")
    assert seconds < MAX_SECONDS
    return result


def problems(sheet):
    return timed("importing/preview", sheet=sheet)["plan"]["problems"]


def publish(sheet):
    preview = timed("importing/preview", sheet=sheet)
    assert timed("importing/publish", sheet=sheet, previewed=preview["fingerprint"]) == len(preview["plan"]["notices"])
    return preview


def chain(start, length):
    return [(f"D-{i}", f"D-{i + 1}") for i in range(start, start + length)]


def check_chain(is_reversed):
    with tempfile.TemporaryDirectory() as data:
        with as_admin(data):
            call("parts/add", part={"number": "D-5000", "description": "A part", "pack_size": 1})
            status, body = post("importing/preview", {"sheet": sheet_of(chain(-1, ROWS + 1))})
            assert status == 400 and b"Split the sheet." in body
            links = chain(0, ROWS)
            assert len(publish(sheet_of(links[::-1] if is_reversed else links))["plan"]["notices"]) == ROWS
        with as_admin(data):
            rows = timed("explaining/one_part", typed="D-0", quantity=1)["rows"]
            assert [(row["number"], row["needed"]) for row in rows] == [("D-5000", 1)]
            assert len(publish(sheet_of(links))["plan"]["passed_over"]) == ROWS


def check_loops():
    """Every row leads into a chain of 50,000 parts, which mustn't be followed for each."""
    publish(sheet_of([("D-50000", None)]))
    for start in range(50_000 - ROWS, -1, -ROWS):
        publish(sheet_of(chain(start, ROWS)))
    publish(sheet_of((f"E-{i}", "D-0") for i in range(ROWS)))
    [loop] = problems(sheet_of([("D-50000", "E-0")] + [(f"E-{i}", f"D-{i}") for i in range(ROWS - 1)]))
    assert loop["lines"] == [2, 3] and loop["message"].count("→") == 50_002
    assert len(problems(sheet_of((f"L-{i}", f"L-{i ^ 1}") for i in range(ROWS)))) == ROWS // 2
    assert len(problems(sheet_of(("KIT", f"D-{i}") for i in range(ROWS)))) == 1


def check_largest_preview():
    """Each row overrules a notice that's as large as a notice can be."""
    olds, news = ([f"{name}-{i}".ljust(40, "X") for i in range(n)] for name, n in [("OLD", ROWS), ("NEW", 20)])
    for batch in [news, *(olds[at : at + 1_000] for at in range(0, ROWS, 1_000))]:
        call("parts/add_many", parts=[{"number": n, "description": "𠮷" * 120, "pack_size": 1} for n in batch])
    for at in range(0, ROWS, ROWS // 20):
        publish(sheet_of(((old, new) for old in olds[at : at + ROWS // 20] for new in news), LONGEST_REASON))
    assert len(publish(sheet_of(((old, news[0]) for old in olds), LONGEST_REASON))["overruled"]) == ROWS


for is_reversed in [False, True]:
    check_chain(is_reversed)
with as_admin():
    check_loops()
    check_largest_preview()
