// Enters, edits and deletes parts, and records each change so that buyers can be told of it.
import server/backend { Tx }
import ./state { Change, Changes, Part, Parts, State }

// `part` is none to delete it. A number's first entry isn't a change, and nor are the same details.
pub fn set_part(edit parts: Parts, edit changes: Changes, tx: Tx, number: Text, part: Part?) {
  (was, became) = (parts.get(number)?.details(), part?.details())
  is_first_entry = was is none and changes.count_by(it => it.number, number) == 0
  if was != became and not is_first_entry {
    change = Change { number, was, became, editor_id: tx.user_id, at: tx.now }
    changes.insert(changes.size() + 1, change)
  }

  if part is some(it) { parts.put(number, it) } else { parts.remove(number) }
}

// Each part that differs has a new record of what it was and became, unless its number is new.
pub spec fn are_recorded(
  old_parts: Parts,
  old_changes: Changes,
  parts: Parts,
  changes: Changes,
  tx: Tx,
) -> Bool {
  every number: Text {
    (was, became) = (old_parts.row(number)?.details(), parts.row(number)?.details())
    was == became
      or (was is none and every id: Int { old_changes.row(id)?.number != number })
      or any id: Int {
        id > old_changes.size()
          and changes.row(id) == Change { number, was, became, editor_id: tx.user_id, at: tx.now }
      }
  }
}

pub spec fn has_grown(before: Changes, after: Changes) -> Bool {
  after.size() >= before.size() and every id: Int {
    if before.row(id) is some(change) { identical(after.row(id), some(change)) }
  }
}

pub spec fn keeps_details(before: State, after: State) -> Bool {
  identical(after.changes, before.changes) and has_same_details(before.parts, after.parts)
}

pub spec fn has_same_details(before: Parts, after: Parts) -> Bool {
  every number: Text {
    identical(after.row(number)?.details(), before.row(number)?.details())
  }
}
