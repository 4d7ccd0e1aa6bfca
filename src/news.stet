// The notices that have affected a list since its owner last looked.
import ./amounts { Amount }
import ./state { Parts }

// Returns their ids, newest first. Only the parts that the lines lead to now need looking at, since
// wherever a chain has changed, it still reaches the part whose notice changed it. They come from
// the catalog and not from the order, which has no steps for a line that's too large.
pub fn since(parts: Parts, last_read: Int, lines: [Amount]) -> List<Int> {
  var reached = Set.of(lines.map(line => line.number)), ids = List<Int>()
  var waiting = reached.keys()
  while waiting.pop() is some(number) {
    part = parts.get(number) else continue
    if part.notice_id is some(id) and id > last_read { ids.push(id) }
    :replaced(replacements) = part.status else continue
    for next in replacements {
      if reached.has(next.number) { continue }
      reached.add(next.number)
      waiting.push(next.number)
    }
  }

  ids.sorted().reversed()
}
