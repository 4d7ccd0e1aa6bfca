#!/usr/bin/env python3
"""Checks that the built server previews and publishes the longest sheets, and the costliest, in time."""
import tempfile

from catalog import add_parts, part, publish, sheet_of
from served import as_admin, post, timed

# README.md's limit on a sheet's rows.
ROWS = 5_000

LONGEST_REASON = "𠮷" * 500


def problems(sheet):
    return timed("importing/preview", sheet=sheet)["plan"]["problems"]


def chain(start, length):
    return [(f"D-{i}", f"D-{i + 1}") for i in range(start, start + length)]


def check_chain(is_reversed):
    with tempfile.TemporaryDirectory() as data:
        with as_admin(data):
            add_parts([part("D-5000")])
            status, body = post("importing/preview", {"sheet": sheet_of(chain(-1, ROWS + 1))})
            assert status == 400 and b"Split the sheet." in body
            links = chain(0, ROWS)
            assert len(publish(sheet_of(links[::-1] if is_reversed else links))["plan"]["notices"]) == ROWS
        with as_admin(data):
            rows = timed("explaining/one_part", typed="D-0", quantity=1)["rows"]
            assert [(row["number"], row["needed"]) for row in rows] == [("D-5000", 1)]
            assert len(publish(sheet_of(links))["plan"]["passed_over"]) == ROWS


def check_loops():
    """Every row leads into a chain of 50,000 parts, which mustn't be followed for each."""
    publish(sheet_of([("D-50000", None)]))
    for start in range(50_000 - ROWS, -1, -ROWS):
        publish(sheet_of(chain(start, ROWS)))
    publish(sheet_of((f"E-{i}", "D-0") for i in range(ROWS)))
    [loop] = problems(sheet_of([("D-50000", "E-0")] + [(f"E-{i}", f"D-{i}") for i in range(ROWS - 1)]))
    assert loop["lines"] == [2, 3] and loop["message"].count("→") == 50_002
    assert len(problems(sheet_of((f"L-{i}", f"L-{i ^ 1}") for i in range(ROWS)))) == ROWS // 2
    assert len(problems(sheet_of(("KIT", f"D-{i}") for i in range(ROWS)))) == 1


def check_largest_preview():
    """Each row overrules a notice that's as large as a notice can be."""
    olds, news = ([f"{name}-{i}".ljust(40, "X") for i in range(n)] for name, n in [("OLD", ROWS), ("NEW", 20)])
    add_parts((part(number, "𠮷" * 120) for number in news + olds), at_once=1_000)
    for at in range(0, ROWS, ROWS // 20):
        publish(sheet_of(((old, new) for old in olds[at : at + ROWS // 20] for new in news), LONGEST_REASON))
    assert len(publish(sheet_of(((old, news[0]) for old in olds), LONGEST_REASON))["overruled"]) == ROWS


for is_reversed in [False, True]:
    check_chain(is_reversed)
with as_admin():
    check_loops()
    check_largest_preview()
