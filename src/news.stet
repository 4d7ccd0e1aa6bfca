// The notices and changes that affect a list, and that its owner hasn't marked as read.
import ./loops { is_replaced_by, leads_to }
import ./state { Changes, Line, Notices, Parts, PartsList }

// The ids of the notices and changes that a screen showed.
pub data News { notices: List<Int>, changes: List<Int> }

// The ids are newest first. `reached` is how many parts had to be looked at.
pub data Unread { notices: List<Int>, changes: List<Int>, reached: Int }

pub spec fn are_news(
  parts: Parts,
  changes: Changes,
  list: PartsList,
  notice_ids: [Int],
  change_ids: [Int],
) -> Bool {
  (every id: Int { notice_ids.has(id) == is_new_notice(parts, list, id) })
    and (every id: Int {
      change_ids.has(id) == is_new_change(parts, changes, list, id)
    })
    and is_newest_first(notice_ids)
    and is_newest_first(change_ids)
}

// It's unread, and is the latest notice of a part that a line leads to.
spec fn is_new_notice(parts: Parts, list: PartsList, id: Int) -> Bool {
  is_unread_notice(list, id) and any number: Text {
    is_reached(parts, list.lines, number) and parts.row(number)?.notice_id == id
  }
}

// It's unread, and a line names its number or leads to it.
spec fn is_new_change(parts: Parts, changes: Changes, list: PartsList, id: Int) -> Bool {
  is_unread_change(list, id)
    and changes.row(id) is some(change)
    and is_reached(parts, list.lines, change.number)
}

// These two hold whether or not the list leads to the part, and for ids that are still to come.
spec fn is_unread_notice(list: PartsList, id: Int) -> Bool {
  (id > list.last_read_notice and not list.read_notices.has(id)) or list.unread_notices.has(id)
}

spec fn is_unread_change(list: PartsList, id: Int) -> Bool {
  (id > list.last_read_change and not list.read_changes.has(id)) or list.unread_changes.has(id)
}

// What was shown has been read, if it exists yet, and all else is as read or unread as it was.
pub spec fn clears_just(
  before: PartsList,
  after: PartsList,
  shown: News,
  notice_count: Int,
  change_count: Int,
) -> Bool {
  after.lines == before.lines and every id: Int {
    is_unread_notice(after, id)
        == (is_unread_notice(before, id) and not (shown.notices.has(id) and id <= notice_count))
      and is_unread_change(after, id)
        == (is_unread_change(before, id) and not (shown.changes.has(id) and id <= change_count))
  }
}

spec fn is_newest_first(ids: [Int]) -> Bool {
  every i in 1..ids.size { ids[i - 1] >= ids[i] }
}

spec fn is_reached(parts: Parts, lines: [Line], number: Text) -> Bool {
  lines.any(line => leads_to(parts, line.number, number))
}

pub spec fn count_reached(parts: Parts, lines: [Line]) -> Int { reached_by(parts, lines).size }

// Only the parts that the lines lead to now need looking at, since wherever a chain has changed, it
// still reaches the part whose notice changed it.
pub fn unread(parts: Parts, changes: Changes, list: PartsList) -> Unread {
  claim are_news(parts, changes, list, result.notices, result.changes)
  claim result.reached == count_reached(parts, list.lines)

  numbers = reached_by(parts, list.lines).keys()
  notice_ids = latest_notices(parts, numbers).filter(
    id => (id > list.last_read_notice and not list.read_notices.has(id))
      or list.unread_notices.has(id)
  )
  change_ids = changes_to(changes, numbers).filter(
    id => (id > list.last_read_change and not list.read_changes.has(id))
      or list.unread_changes.has(id)
  )
  prove every id: Int { notice_ids.has(id) == is_new_notice(parts, list, id) }
  prove every id: Int {
    change_ids.has(id) == is_new_change(parts, changes, list, id)
  }

  Unread {
    notices: notice_ids.sorted_by(id => -id),
    changes: change_ids.sorted_by(id => -id),
    reached: numbers.size,
  }
}

fn latest_notices(parts: Parts, numbers: [Text]) -> List<Int> {
  claim every id: Int {
    result.has(id) == numbers.any(it => parts.row(it)?.notice_id == id)
  }

  var ids = List<Int>()
  for number in numbers {
    if parts.get(number)?.notice_id is some(id) { ids.push(id) }
  }

  ids
}

fn changes_to(changes: Changes, numbers: [Text]) -> List<Int> {
  claim every id: Int {
    result.has(id) == (changes.row(id) is some(it) and numbers.has(it.number))
  }

  var ids = List<Int>()
  for number in numbers {
    ids.append(changes.all_with_key(it => it.number, number).keys())
  }

  ids
}

// This goes by the cards that were `shown` alone, since the buyer's screen may be out of date, and
// a list can come to lead to a part again.
pub fn mark_read(notices: Notices, changes: Changes, edit list: PartsList, shown: News) {
  claim clears_just(old list, list, shown, notices.size(), changes.size())

  // Whatever the catalog and the lines become, the rest of the news is as if it wasn't pressed.
  claim every later_parts: Parts, later_changes: Changes, lines: List<Line>, id: Int {
    (pressed, unpressed) = (PartsList { ..list, lines }, PartsList { ..old list, lines })
    (shown.notices.has(id)
        or is_new_notice(later_parts, pressed, id) == is_new_notice(later_parts, unpressed, id))
      and (shown.changes.has(id)
        or is_new_change(later_parts, later_changes, pressed, id)
          == is_new_change(later_parts, later_changes, unpressed, id))
  }

  notice_ids = shown.notices.filter(id => id <= notices.size())
  list.read_notices.extend(notice_ids.filter(id => id > list.last_read_notice))
  list.unread_notices.remove_all(Set.of(notice_ids))

  change_ids = shown.changes.filter(id => id <= changes.size())
  list.read_changes.extend(change_ids.filter(id => id > list.last_read_change))
  list.unread_changes.remove_all(Set.of(change_ids))
}

// This goes by the catalog and not by the order, which has no steps for a line that's too large.
fn reached_by(parts: Parts, lines: [Line]) -> Set<Text> {
  claim every number: Text { result.has(number) == is_reached(parts, lines, number) }

  var reached = Set.of(lines.map(line => line.number))
  var waiting = reached.keys()
  prove every line in lines { is_reached(parts, lines, line.number) } by {
    loops.leads_to_itself(parts, line.number)
  }

  while waiting.pop() is some(number) {
    invariant lines.all(line => reached.has(line.number)) and waiting.all(it => reached.has(it))
    invariant every it in reached { is_reached(parts, lines, it) }
    invariant every it in reached {
      waiting.has(it) or every later: Text {
        if is_replaced_by(parts, it, later) { reached.has(later) }
      }
    }

    part = parts.get(number) else continue
    :replaced(replacements) = part.status else continue
    fresh = replacements.map(it => it.number).filter(it => not reached.has(it))
    prove every it in fresh { is_reached(parts, lines, it) } by {
      reaches_further(parts, lines, number, it)
    }

    reached.extend(fresh)
    waiting.extend(fresh)
  }

  prove every it: Text {
    if is_reached(parts, lines, it) { reached.has(it) }
  } by {
    prove every line in lines {
      if leads_to(parts, line.number, it) { reached.has(it) }
    } by {
      loops.stays_within(parts, reached, line.number, it)
    }
  }

  reached
}

proof fn reaches_further(parts: Parts, lines: [Line], earlier: Text, later: Text) {
  require max(earlier.size, later.size) <= Size.max_items()
    and is_replaced_by(parts, earlier, later)
  claim if is_reached(parts, lines, earlier) { is_reached(parts, lines, later) }

  if lines.first_where(line => leads_to(parts, line.number, earlier)) is some(line) {
    loops.leads_further(parts, line.number, earlier, later)
  }
}
