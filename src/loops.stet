// Finds a chain of replacements that comes back to where it began.
import ./state { Parts }

// Each part in a chain is one of the replacements of the part before it.
spec fn is_chain(parts: Parts, chain: [Text]) -> Bool {
  every i in 1..chain.size { is_replaced_by(parts, chain[i - 1], chain[i]) }
}

spec fn is_replaced_by(parts: Parts, earlier: Text, later: Text) -> Bool {
  parts.row(earlier)?.status is some(:replaced(replacements))
    and replacements.any(it => it.number == later)
}

spec fn is_loop(parts: Parts, chain: [Text]) -> Bool {
  chain.size >= 2 and chain[0] == chain[chain.size - 1] and is_chain(parts, chain)
}

pub spec fn has_no_loop(parts: Parts) -> Bool {
  every chain: List<Text> { not is_loop(parts, chain) }
}

fn next_numbers(parts: Parts, number: Text) -> List<Text> {
  claim every later: Text { result.has(later) == is_replaced_by(parts, number, later) }

  part = parts.get(number) else return []
  part.status.replacements().map(it => it.number)
}

// Every part that `start` leads to, each with the part from which it was first reached.
fn later_parts(parts: Parts, start: Text) -> Map<Text, Text> {
  claim every earlier: Text, later: Text {
    if (earlier == start or result.has(earlier)) and is_replaced_by(parts, earlier, later) {
      result.has(later)
    }
  }

  var reached = Map<Text, Text>(), waiting: List<Text> = [copy start]
  while waiting.pop() is some(number) {
    for next in next_numbers(parts, number) {
      if reached.has(next) { continue }
      reached[next] = number
      waiting.push(next)
    }
  }

  reached
}

pub fn leads_to_itself(parts: Parts, number: Text) -> Bool {
  later_parts(parts, number).has(number)
}

// The loop that `number` is on, which begins and ends with it.
pub fn loop_through(parts: Parts, number: Text) -> List<Text>? {
  reached = later_parts(parts, number)
  var chain: List<Text> = [copy number], earlier = try reached.get(number)
  while earlier != number {
    chain.push(earlier)
    earlier = reached[earlier]
  }

  chain.push(number)
  chain.reversed()
}
