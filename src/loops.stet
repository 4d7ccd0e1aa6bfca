// Finds a chain of replacements that comes back to where it began.
import ./state { Parts }

// Each part in a chain is one of the replacements of the part before it.
spec fn is_chain(parts: Parts, chain: [Text]) -> Bool {
  every i in 1..chain.size { is_replaced_by(parts, chain[i - 1], chain[i]) }
}

spec fn is_replaced_by(parts: Parts, earlier: Text, later: Text) -> Bool {
  parts.row(earlier)?.status is some(:replaced(replacements))
    and replacements.any(it => it.number == later)
}

spec fn is_loop(parts: Parts, chain: [Text]) -> Bool {
  chain.size >= 2 and chain[0] == chain[chain.size - 1] and is_chain(parts, chain)
}

spec fn is_on_loop(parts: Parts, number: Text) -> Bool {
  any chain: List<Text> { is_loop(parts, chain) and chain.has(number) }
}

pub spec fn has_no_loop(parts: Parts) -> Bool {
  every chain: List<Text> { not is_loop(parts, chain) }
}

fn next_numbers(parts: Parts, number: Text) -> List<Text> {
  claim every later: Text { result.has(later) == is_replaced_by(parts, number, later) }

  part = parts.get(number) else return []
  part.status.replacements().map(it => it.number)
}

// Whether `reached` has the replacements of `start`, and those of each part that it has.
spec fn is_closed(parts: Parts, start: Text, reached: Map<Text, Text>) -> Bool {
  every earlier: Text, later: Text {
    if (earlier == start or reached.has(earlier)) and is_replaced_by(parts, earlier, later) {
      reached.has(later)
    }
  }
}

// Every part that `start` leads to, each with the part from which it was first reached.
fn later_parts(parts: Parts, start: Text) -> Map<Text, Text> {
  claim is_closed(parts, start, result)

  var reached = Map<Text, Text>(), waiting: List<Text> = [copy start]
  while waiting.pop() is some(number) {
    invariant every earlier: Text, later: Text {
      if (earlier == start or reached.has(earlier)) and is_replaced_by(parts, earlier, later) {
        reached.has(later) or waiting.has(earlier)
      }
    }

    nexts = next_numbers(parts, number)
    for done, next in nexts {
      invariant every earlier: Text, later: Text {
        if (earlier == start or reached.has(earlier)) and is_replaced_by(parts, earlier, later) {
          reached.has(later)
            or waiting.has(earlier)
            or (earlier == number and not nexts[..done].has(later))
        }
      }

      if reached.has(next) { continue }
      reached[next] = number
      waiting.push(next)
    }
  }

  reached
}

// The loop that `number` is on, which begins and ends with it.
pub fn loop_through(parts: Parts, number: Text) -> List<Text>? {
  // The search misses no loop, however long.
  claim if is_on_loop(parts, number) { result is not none }

  reached = later_parts(parts, number)
  prove every chain: List<Text> {
    if is_loop(parts, chain) and chain.has(number) { reached.has(number) }
  } by {
    goes_round(parts, number, reached, chain)
  }

  var chain: List<Text> = [copy number], earlier = try reached.get(number)
  while earlier != number {
    chain.push(earlier)
    earlier = reached[earlier]
  }

  chain.push(number)
  chain.reversed()
}

// A search from a part on a loop follows it to the chain's end, and from there to where it began.
proof fn goes_round(parts: Parts, start: Text, reached: Map<Text, Text>, chain: [Text]) {
  require is_closed(parts, start, reached)
  claim if is_loop(parts, chain) and chain.has(start) { reached.has(start) }

  if not is_loop(parts, chain) { return }
  at = chain.find(start) else return
  prove every i in at + 1..chain.size { reached.has(chain[i]) }
  prove every i in 1..chain.size { reached.has(chain[i]) }
}

// When one part changes, any new loop has to go through it.
pub proof fn new_loop_has_changed_part(before: Parts, after: Parts, number: Text) {
  require after.differs_only_at(before, number) and not is_on_loop(after, number)
  claim if has_no_loop(before) { has_no_loop(after) }

  prove every chain: List<Text> {
    if is_loop(after, chain) { is_loop(before, chain) }
  }
}
