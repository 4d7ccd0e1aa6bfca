// The notices and changes that affect a list, and that its owner hasn't marked as read.
import ./loops { is_replaced_by, leads_to }
import ./state { Changes, Line, Notices, Parts, PartsList, ReadMarks }

// The cards that were on show when "Mark as read" was pressed, by their notices' and changes' ids.
pub data Cards { notices: List<Int>, changes: List<Int> }

// The ids are newest first. `reached` is how many parts had to be looked at.
pub data Unread { notices: List<Int>, changes: List<Int>, reached: Int }

pub spec fn are_news(
  parts: Parts,
  changes: Changes,
  list: PartsList,
  notice_ids: [Int],
  change_ids: [Int],
) -> Bool {
  (every id: Int { notice_ids.has(id) == is_new_notice(parts, list, id) })
    and (every id: Int {
      change_ids.has(id) == is_new_change(parts, changes, list, id)
    })
    and is_newest_first(notice_ids)
    and is_newest_first(change_ids)
}

// It's unread, and is the latest notice of a part that a line leads to.
spec fn is_new_notice(parts: Parts, list: PartsList, id: Int) -> Bool {
  is_unread(list.notice_marks, id) and any number: Text {
    is_reached(parts, list.lines, number) and parts.row(number)?.notice_id == id
  }
}

// It's unread, and a line names its number or leads to it.
spec fn is_new_change(parts: Parts, changes: Changes, list: PartsList, id: Int) -> Bool {
  is_unread(list.change_marks, id)
    and changes.row(id) is some(change)
    and is_reached(parts, list.lines, change.number)
}

// This holds whether or not the list leads to the part, and for ids that are still to come.
pub spec fn is_unread(marks: ReadMarks, id: Int) -> Bool {
  (id > marks.news_after and not marks.read.has(id)) or marks.legacy_unread.has(id)
}

// What the cards are for has been read, if it exists yet, and all else is as read or unread as it
// was.
pub spec fn clears_just(
  before: PartsList,
  after: PartsList,
  cards: Cards,
  notice_count: Int,
  change_count: Int,
) -> Bool {
  after.lines == before.lines
    and marks_just(before.notice_marks, after.notice_marks, cards.notices, notice_count)
    and marks_just(before.change_marks, after.change_marks, cards.changes, change_count)
}

spec fn marks_just(before: ReadMarks, after: ReadMarks, ids: [Int], newest: Int) -> Bool {
  every id: Int {
    is_unread(after, id) == (is_unread(before, id) and not (ids.has(id) and id <= newest))
  }
}

spec fn is_newest_first(ids: [Int]) -> Bool {
  every i in 1..ids.size { ids[i - 1] >= ids[i] }
}

spec fn is_reached(parts: Parts, lines: [Line], number: Text) -> Bool {
  lines.any(line => leads_to(parts, line.number, number))
}

pub spec fn count_reached(parts: Parts, lines: [Line]) -> Int { reached_by(parts, lines).size }

// Only the parts that the lines lead to now need looking at, since wherever a chain has changed, it
// still reaches the part whose notice changed it.
pub fn unread(parts: Parts, changes: Changes, list: PartsList) -> Unread {
  claim are_news(parts, changes, list, result.notices, result.changes)
  claim result.reached == count_reached(parts, list.lines)

  numbers = reached_by(parts, list.lines).keys()
  Unread {
    notices: unread_among(list.notice_marks, latest_notices(parts, numbers)),
    changes: unread_among(list.change_marks, changes_to(changes, numbers)),
    reached: numbers.size,
  }
}

fn unread_among(marks: ReadMarks, ids: [Int]) -> List<Int> {
  claim every id: Int { result.has(id) == (ids.has(id) and is_unread(marks, id)) }
  claim is_newest_first(result)

  ids
    .filter(id => (id > marks.news_after and not marks.read.has(id)) or marks.legacy_unread.has(id))
    .sorted_by(id => -id)
}

fn latest_notices(parts: Parts, numbers: [Text]) -> List<Int> {
  claim every id: Int {
    result.has(id) == numbers.any(it => parts.row(it)?.notice_id == id)
  }

  var ids = List<Int>()
  for number in numbers {
    if parts.get(number)?.notice_id is some(id) { ids.push(id) }
  }

  ids
}

fn changes_to(changes: Changes, numbers: [Text]) -> List<Int> {
  claim every id: Int {
    result.has(id) == (changes.row(id) is some(it) and numbers.has(it.number))
  }

  var ids = List<Int>()
  for number in numbers {
    ids.append(changes.all_with_key(it => it.number, number).keys())
  }

  ids
}

// This goes by the cards that were on show alone, since the buyer's screen may be out of date, and
// a list can come to lead to a part again.
pub fn mark_read(notices: Notices, changes: Changes, edit list: PartsList, cards: Cards) {
  claim clears_just(old list, list, cards, notices.size(), changes.size())

  // Whatever the catalog and the lines become, the rest of the news is as if it wasn't pressed.
  claim every later_parts: Parts, later_changes: Changes, lines: List<Line>, id: Int {
    (pressed, unpressed) = (PartsList { ..list, lines }, PartsList { ..old list, lines })
    (cards.notices.has(id)
        or is_new_notice(later_parts, pressed, id) == is_new_notice(later_parts, unpressed, id))
      and (cards.changes.has(id)
        or is_new_change(later_parts, later_changes, pressed, id)
          == is_new_change(later_parts, later_changes, unpressed, id))
  }

  mark(edit list.notice_marks, cards.notices, notices.size())
  mark(edit list.change_marks, cards.changes, changes.size())
}

// An id after `newest` is still to come, so it can't have been read.
fn mark(edit marks: ReadMarks, ids: [Int], newest: Int) {
  claim marks_just(old marks, marks, ids, newest)

  existing = ids.filter(id => id <= newest)
  marks.read.extend(existing.filter(id => id > marks.news_after))
  marks.legacy_unread.remove_all(Set.of(existing))
}

// This goes by the catalog and not by the order, which has no steps for a line that's too large.
fn reached_by(parts: Parts, lines: [Line]) -> Set<Text> {
  claim every number: Text { result.has(number) == is_reached(parts, lines, number) }

  var reached = Set.of(lines.map(line => line.number))
  var waiting = reached.keys()
  prove every line in lines { is_reached(parts, lines, line.number) } by {
    loops.leads_to_itself(parts, line.number)
  }

  while waiting.pop() is some(number) {
    invariant lines.all(line => reached.has(line.number)) and waiting.all(it => reached.has(it))
    invariant every it in reached { is_reached(parts, lines, it) }
    invariant every it in reached {
      waiting.has(it) or every later: Text {
        if is_replaced_by(parts, it, later) { reached.has(later) }
      }
    }

    part = parts.get(number) else continue
    :replaced(replacements) = part.status else continue
    fresh = replacements.map(it => it.number).filter(it => not reached.has(it))
    prove every it in fresh { is_reached(parts, lines, it) } by {
      reaches_further(parts, lines, number, it)
    }

    reached.extend(fresh)
    waiting.extend(fresh)
  }

  prove every it: Text {
    if is_reached(parts, lines, it) { reached.has(it) }
  } by {
    prove every line in lines {
      if leads_to(parts, line.number, it) { reached.has(it) }
    } by {
      loops.stays_within(parts, reached, line.number, it)
    }
  }

  reached
}

proof fn reaches_further(parts: Parts, lines: [Line], earlier: Text, later: Text) {
  require max(earlier.size, later.size) <= Size.max_items()
    and is_replaced_by(parts, earlier, later)
  claim if is_reached(parts, lines, earlier) { is_reached(parts, lines, later) }

  if lines.first_where(line => leads_to(parts, line.number, earlier)) is some(line) {
    loops.leads_further(parts, line.number, earlier, later)
  }
}
