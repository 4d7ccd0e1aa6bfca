// The notices that have affected a list since its owner last looked.
import ./amounts { Amount }
import ./loops { is_replaced_by, leads_to }
import ./state { Parts }

// `ids` has the latest notice of each part that a line leads to, if that's unread, and no others.
pub spec fn are_news(parts: Parts, last_read: Int, lines: [Amount], ids: [Int]) -> Bool {
  (every id: Int { ids.has(id) == is_news(parts, last_read, lines, id) })
    and every i in 1..ids.size { ids[i - 1] >= ids[i] }
}

spec fn is_news(parts: Parts, last_read: Int, lines: [Amount], id: Int) -> Bool {
  id > last_read and any number: Text {
    is_reached(parts, lines, number) and parts.row(number)?.notice_id == id
  }
}

spec fn is_reached(parts: Parts, lines: [Amount], number: Text) -> Bool {
  lines.any(line => leads_to(parts, line.number, number))
}

// Returns their ids, newest first. Only the parts that the lines lead to now need looking at, since
// wherever a chain has changed, it still reaches the part whose notice changed it. They come from
// the catalog and not from the order, which has no steps for a line that's too large.
pub fn since(parts: Parts, last_read: Int, lines: [Amount]) -> List<Int> {
  claim are_news(parts, last_read, lines, result)

  var reached = Set.of(lines.map(line => line.number)), ids = List<Int>()
  var waiting = reached.keys()
  prove every line in lines { is_reached(parts, lines, line.number) } by {
    loops.leads_to_itself(parts, line.number)
  }

  while waiting.pop() is some(number) {
    invariant lines.all(line => reached.has(line.number)) and waiting.all(it => reached.has(it))
    invariant every it in reached { is_reached(parts, lines, it) }
    invariant every id in ids { is_news(parts, last_read, lines, id) }
    invariant every it in reached {
      waiting.has(it) or is_done(parts, last_read, it, reached, ids)
    }

    part = parts.get(number) else continue
    if part.notice_id is some(id) and id > last_read { ids.push(id) }
    :replaced(replacements) = part.status else continue
    fresh = replacements.map(it => it.number).filter(it => not reached.has(it))
    prove every it in fresh { is_reached(parts, lines, it) } by {
      reaches_further(parts, lines, number, it)
    }

    reached.extend(fresh)
    waiting.extend(fresh)
  }

  prove every it: Text {
    if is_reached(parts, lines, it) { reached.has(it) }
  } by {
    prove every line in lines {
      if leads_to(parts, line.number, it) { reached.has(it) }
    } by {
      loops.stays_within(parts, reached, line.number, it)
    }
  }

  prove every id: Int { ids.has(id) == is_news(parts, last_read, lines, id) }
  ids.sort_by(id => -id)
  ids
}

// The search has this part's notice, if that's unread, and has reached its replacements.
spec fn is_done(
  parts: Parts,
  last_read: Int,
  number: Text,
  reached: Set<Text>,
  ids: [Int],
) -> Bool {
  (if parts.row(number)?.notice_id is some(id) and id > last_read { ids.has(id) })
    and every later: Text {
      if is_replaced_by(parts, number, later) { reached.has(later) }
    }
}

proof fn reaches_further(parts: Parts, lines: [Amount], earlier: Text, later: Text) {
  require max(earlier.size, later.size) <= Size.max_items()
    and is_replaced_by(parts, earlier, later)
  claim if is_reached(parts, lines, earlier) { is_reached(parts, lines, later) }

  if lines.first_where(line => leads_to(parts, line.number, earlier)) is some(line) {
    loops.leads_further(parts, line.number, earlier, later)
  }
}
