"""Fills the built server's catalog, for the scripts beside this file."""
from served import timed


def part(number, description="A part", pack_size=1):
    return {"number": number, "description": description, "pack_size": pack_size}


def add_parts(parts, at_once=5_000):
    """A request can have 2 MB, so fewer go at once if their descriptions are long."""
    parts = list(parts)
    for start in range(0, len(parts), at_once):
        timed("parts/add_many", parts=parts[start : start + at_once])


def sheet_of(links, reason="2027 price book", **cells):
    """Each link is an old part and its replacement, or None. Every row gets the other `cells`."""
    rows = [
        {"line": i + 2, "old_part": old, "replacement": new and {"number": new, "quantity": 1}, "description": "Old", **cells}
        for i, (old, new) in enumerate(links)
    ]
    return {"rows": rows, "reason": reason}


def publish(sheet):
    """Returns the preview that was published."""
    preview = timed("importing/preview", sheet=sheet)
    assert timed("importing/publish", sheet=sheet, previewed=preview["fingerprint"]) == len(preview["plan"]["notices"])
    return preview
