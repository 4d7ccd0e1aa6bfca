#!/usr/bin/env python3
"""Checks that the built server opens and deletes lists that have very many steps.

Only the built server has real limits on a request's memory and time.
"""
from catalog import add_parts, part, publish, sheet_of
from served import as_admin, call

# README.md's limit, on how many parts a list's steps name.
LIMIT = 600_000


def replace(number, by, reason="Redesigned"):
    replacements = [{"number": it, "quantity": 1} for it in by]
    notice = {"verdict": "replaced" if by else "discontinued", "replacements": replacements, "reason": reason}
    call("notices/publish", number=number, latest_notice=None, notice=notice)


def save(numbers):
    return call("lists/create", name="Long", lines=[{"number": n, "quantity": 1} for n in numbers])


def delete_all():
    for it in call("lists/mine"):
        call("lists/delete", id=it["id"], revision=it["revision"])
    assert call("lists/mine") == []


def check_long_chain():
    add_parts(part(f"D-{i}") for i in range(701))
    for i in range(700):
        replace(f"D-{i}", [f"D-{i + 1}"])

    opened = call("lists/open", id=save(["D-0"] * 1_000))
    assert len(opened["lines"]) == 1_000 and opened.get("order") is None
    delete_all()


# Each shape enters its parts, and returns a line's number and how many parts that line's steps name.
def longest(name):
    return name.ljust(40, "X")


def chain_of(name, length, **reason):
    numbers = [longest(f"{name}-{i}") for i in range(length + 1)]
    add_parts(part(number, "𠮷" * 120) for number in numbers)
    for old, new in zip(numbers, numbers[1:]):
        replace(old, [new], **reason)
    return numbers


def wordy_chain():
    return chain_of("WORDY", 400, reason="𠮷" * 500)[0], 2 * 400


def kit_of_dead_ends():
    boxes = [longest(f"BOX-{i}") for i in range(20)]
    add_parts(map(part, [longest("KIT"), *boxes]))
    replace(longest("KIT"), boxes)
    for i, box in enumerate(boxes):
        contents = [longest(f"GONE-{i}-{j}") for j in range(20)]
        add_parts(map(part, contents))
        replace(box, contents)
        for number in contents:
            replace(number, [])
    add_parts([part(longest("CRATE"))])
    replace(longest("CRATE"), [longest("KIT")])
    return longest("CRATE"), 2 + 21 * 21 + 400


def chains_that_meet():
    """Each tooth leads to the same chain, one step later than the last, so that's followed 30 times."""
    start, teeth = chain_of("BACK", 30)[0], [longest(f"TOOTH-{i}") for i in range(31)]
    add_parts(map(part, teeth))
    for old, new in zip(teeth, teeth[1:]):
        replace(old, [new, start])
    return teeth[0], 30 * (3 + 2 * 30)


def check_limit(number, named):
    most = LIMIT // named
    order = call("lists/open", id=save([number] * most))["order"]
    assert len(order["lines"]) == most and all(line["steps"] for line in order["lines"])
    for count in [most + 1, 1_000]:
        assert call("lists/open", id=save([number] * count)).get("order") is None

    # "My lists" still has to come when a buyer has all the lists that they may, at the limit or over it.
    for i in range(97):
        save([number] * (most + i % 2))
    mine = call("lists/mine")
    assert all(it["notice_count"] == 0 for it in mine)
    tallies = [it["tally"] for it in mine]
    assert tallies[:5] == ["counted", "too_many_steps", "too_many_steps", "counted", "too_many_steps"]
    assert "skipped" not in tallies[:10] and tallies[11:] == ["skipped"] * 89
    delete_all()


def check_whole_catalog():
    """Even counting the news is slow if each of 100 lists leads to 100,000 parts."""
    add_parts(part(f"T-{i}") for i in range(100_000))
    for i in range(4_999):
        replace(f"T-{i}", [f"T-{20 * i + j}" for j in range(1, 21)])
    for i in range(100):
        save(["T-0"] * (1_000 if i % 2 else 5))
    delete_all()


def check_folded_news():
    """Each of 100 lists has three cards marked as read, and then keeps the ids of all 100,000."""
    count = 100_000
    add_parts([part(f"N-{count}")])
    ids = [save(["N-0"]) for _ in range(100)]
    for end in range(count, 0, -5_000):
        publish(sheet_of(((f"N-{i}", f"N-{i + 1}") for i in range(end - 5_000, end)), "Redesigned"))
    news = [it["id"] for it in call("lists/open", id=ids[0])["notices"]]
    for shown in [3, count]:
        for it in ids:
            call("lists/mark_read", id=it, cards={"notices": news[:shown], "changes": []})
        assert [it.get("notice_count") for it in call("lists/mine")] == [count - shown] * 20 + [None] * 80
    delete_all()


with as_admin():
    check_long_chain()
    for shape in [wordy_chain, kit_of_dead_ends, chains_that_meet]:
        check_limit(*shape())
    check_whole_catalog()
    check_folded_news()
