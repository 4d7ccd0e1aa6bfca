#!/usr/bin/env python3
"""Runs the built server with a large catalog and as many full lists as a buyer may keep.

It compares an order with one that's worked out here, and prints how long each screen's query takes.
"""
import collections
import random

from catalog import add_parts, part
from served import as_admin, call, timed

PARTS, NOTICES, CHANGES, LISTS, LINES = 20_000, 2_000, 1_000, 100, 1_000

rng = random.Random(1)


def fill_catalog():
    """Returns each part's pack size, and the replacements of those that have any."""
    pack_sizes = {f"P-{i}": rng.choice([1, 5, 12, 100]) for i in range(PARTS)}
    add_parts(part(number, f"Flange {number}", size) for number, size in pack_sizes.items())

    replacements = {}
    for i in range(NOTICES):
        later = rng.sample(range(i + 400, i + 800), rng.choice([1, 1, 2]))
        replacements[f"P-{i}"] = [{"number": f"P-{j}", "quantity": rng.randint(1, 3)} for j in later]
        notice = {"verdict": "replaced", "replacements": replacements[f"P-{i}"], "reason": "Redesigned"}
        call("notices/publish", number=f"P-{i}", latest_notice=None, notice=notice)
    return pack_sizes, replacements


def expected_rows(lines, pack_sizes, replacements):
    needed = collections.Counter()
    waiting = [(line["number"], line["quantity"]) for line in lines]
    while waiting:
        number, pieces = waiting.pop()
        if number in replacements:
            waiting += [(it["number"], pieces * it["quantity"]) for it in replacements[number]]
        else:
            needed[number] += pieces
    return [(n, total, -(-total // pack_sizes[n]), -total % pack_sizes[n]) for n, total in sorted(needed.items())]


def check():
    pack_sizes, replacements = fill_catalog()
    for i in range(LISTS):
        lines = [{"number": f"P-{rng.randrange(4_000)}", "quantity": rng.randint(1, 500)} for _ in range(LINES)]
        list_id = call("lists/create", name=f"List {i}", lines=lines)

    for number in rng.sample(sorted(pack_sizes)[:10_000], CHANGES):
        was = {"description": f"Flange {number}", "pack_size": pack_sizes[number]}
        pack_sizes[number] += 1
        call("parts/update", number=number, change={"was": was, "now": {**was, "pack_size": pack_sizes[number]}})

    opened = timed("lists/open", id=list_id)
    rows = opened["order"]["rows"]
    shown = [(row["number"], row["needed"], row["packs"], row["surplus"]) for row in rows]
    assert shown == expected_rows(lines, pack_sizes, replacements)
    assert opened["changes"]
    timed("lists/mark_read", id=list_id, cards={"notices": [], "changes": [it["id"] for it in opened["changes"]]})
    mine = timed("lists/mine")
    assert [it["tally"] for it in mine] == ["counted"] * LISTS
    assert [it["id"] for it in mine if it["change_count"] == 0] == [list_id]
    assert timed("parts/browse", query={"search": "flange", "sort": "description"})["total"] == PARTS
    assert timed("parts/suggest", typed="p-19999")[0]["number"] == "P-19999"


with as_admin():
    check()
