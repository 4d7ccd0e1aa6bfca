#!/usr/bin/env python3
"""Checks that the built server opens and deletes lists that have very many steps.

Only the built server has real limits on a request's memory and time.
"""
from served import as_admin, call


def enter(numbers, description="A part"):
    call("parts/add_many", parts=[{"number": n, "description": description, "pack_size": 1} for n in numbers])


def replace(number, by, reason="Redesigned"):
    replacements = [{"number": it, "quantity": 1} for it in by]
    notice = {"verdict": "replaced" if by else "discontinued", "replacements": replacements, "reason": reason}
    call("notices/publish", number=number, latest_notice=None, notice=notice)


def save(numbers):
    return call("lists/create", name="Long", lines=[{"number": n, "quantity": 1} for n in numbers])


def delete_all():
    for it in call("lists/mine"):
        call("lists/delete", id=it["id"], revision=it["revision"])
    assert call("lists/mine") == []


def check_long_chain():
    enter(f"D-{i}" for i in range(701))
    for i in range(700):
        replace(f"D-{i}", [f"D-{i + 1}"])

    opened = call("lists/open", id=save(["D-0"] * 1_000))
    assert len(opened["lines"]) == 1_000 and opened.get("order") is None
    delete_all()


with as_admin():
    check_long_chain()
