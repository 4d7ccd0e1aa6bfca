// Says where chains of replacements lead, and finds one that comes back to where it began.
import ./state { Parts, Status }

// Each part in a chain is one of the replacements of the part before it.
spec fn is_chain(parts: Parts, chain: [Text]) -> Bool {
  every i in 1..chain.size { is_replaced_by(parts, chain[i - 1], chain[i]) }
}

pub spec fn is_replaced_by(parts: Parts, earlier: Text, later: Text) -> Bool {
  parts.row(earlier)?.status is some(:replaced(replacements))
    and replacements.any(it => it.number == later)
}

spec fn is_loop(parts: Parts, chain: [Text]) -> Bool {
  chain.size >= 2 and chain[0] == chain[chain.size - 1] and is_chain(parts, chain)
}

spec fn is_on_loop(parts: Parts, number: Text) -> Bool {
  any chain: List<Text> { is_loop(parts, chain) and chain.has(number) }
}

pub spec fn goes_round_once(parts: Parts, chain: [Text], number: Text) -> Bool {
  is_loop(parts, chain)
    and chain[0] == number
    and every i in 1..chain.size - 1 { chain[i] != number }
}

// Unlike a List, this has no limit on its length.
spec data Chain { numbers: List<Text> }

// Whether `from` is `to`, or a chain of replacements runs from one to the other.
pub spec fn leads_to(parts: Parts, from: Text, to: Text) -> Bool {
  any chain: Chain { runs(parts, chain, from, to) }
}

spec fn runs(parts: Parts, chain: Chain, from: Text, to: Text) -> Bool {
  chain.numbers.first() == from
    and chain.numbers.last() == to
    and chain.numbers.all(it => it.size <= Size.max_items())
    and is_chain(parts, chain.numbers)
}

pub spec fn has_no_loop(parts: Parts) -> Bool {
  every chain: List<Text> { not is_loop(parts, chain) }
}

fn next_numbers(parts: Parts, number: Text) -> List<Text> {
  claim every later: Text { result.has(later) == is_replaced_by(parts, number, later) }

  part = parts.get(number) else return []
  part.status.replacements().map(it => it.number)
}

// Whether `reached` has the replacements of `start`, and those of each part that it has.
spec fn is_closed(parts: Parts, start: Text, reached: Map<Text, Text>) -> Bool {
  every earlier: Text, later: Text {
    if (earlier == start or reached.has(earlier)) and is_replaced_by(parts, earlier, later) {
      reached.has(later)
    }
  }
}

// Every part that `start` leads to, each with the part from which it was first reached.
fn later_parts(parts: Parts, start: Text) -> Map<Text, Text> {
  claim is_closed(parts, start, result)
  claim every later, earlier in result { is_replaced_by(parts, earlier, later) }

  var reached = Map<Text, Text>(), waiting: List<Text> = [copy start]
  while waiting.pop() is some(number) {
    invariant every earlier: Text, later: Text {
      if (earlier == start or reached.has(earlier)) and is_replaced_by(parts, earlier, later) {
        reached.has(later) or waiting.has(earlier)
      }
    }

    nexts = next_numbers(parts, number)
    for done, next in nexts {
      invariant every earlier: Text, later: Text {
        if (earlier == start or reached.has(earlier)) and is_replaced_by(parts, earlier, later) {
          reached.has(later)
            or waiting.has(earlier)
            or (earlier == number and not nexts[..done].has(later))
        }
      }

      if reached.has(next) { continue }
      reached[next] = number
      waiting.push(next)
    }
  }

  reached
}

// The loop that `number` is on, which begins and ends with it.
//
// A single notice uses this and not `loops_from`, which doesn't claim that its loops go through a
// given part, and `loop_led_back` needs that. Where there are several loops, the two may also find
// different ones, so merging them would change what an editor is told.
pub fn loop_through(parts: Parts, number: Text) -> List<Text>? {
  // The search misses no loop, however long.
  claim if is_on_loop(parts, number) { result is not none }

  // What it finds is a real loop, which goes round just once.
  claim if result is some(found) { goes_round_once(parts, found, number) }

  reached = later_parts(parts, number)
  prove every chain: List<Text> {
    if is_loop(parts, chain) and chain.has(number) { reached.has(number) }
  } by {
    goes_round(parts, number, reached, chain)
  }

  var chain: List<Text> = [copy number], earlier = try reached.get(number)
  while earlier != number {
    invariant chain.size >= 1 and chain[0] == number
    invariant is_replaced_by(parts, earlier, chain[chain.size - 1])
    invariant every i in 1..chain.size {
      chain[i] != number and is_replaced_by(parts, chain[i], chain[i - 1])
    }

    chain.push(earlier)
    earlier = reached[earlier]
  }

  chain.push(number)
  chain.reversed()
}

pub fn refusal(chain: [Text]) -> Text {
  "That would make a loop: {chain.join(" → ")}. Replacements run one way."
}

// A search from a part on a loop follows it to the chain's end, and from there to where it began.
proof fn goes_round(parts: Parts, start: Text, reached: Map<Text, Text>, chain: [Text]) {
  require is_closed(parts, start, reached)
  claim if is_loop(parts, chain) and chain.has(start) { reached.has(start) }

  if not is_loop(parts, chain) { return }
  at = chain.find(start) else return
  prove every i in at + 1..chain.size { reached.has(chain[i]) }
  prove every i in 1..chain.size { reached.has(chain[i]) }
}

// A part on the way that's being followed, with those of its replacements that are still to try.
data Stop { number: Text, untried: List<Text> }

// The loops that `starts` lead to, each of which ends with the part that it began with. Of those
// that share a part it gives just one. Unlike `loop_through` for each start, it looks at a part
// once.
pub fn loops_from(parts: Parts, starts: [Text]) -> List<List<Text>> {
  // It misses no loop, and makes none up.
  claim if result.is_empty() {
    every start in starts { not is_on_loop(parts, start) }
  }

  claim every chain in result { is_loop(parts, chain) }

  var found = List<List<Text>>(), finished = Map<Text, Int>()
  var way = List<Stop>(), depths = Map<Text, Int>()
  for done, start in starts {
    invariant way.is_empty() and is_way(parts, way, depths, finished)
    invariant every chain in found { is_loop(parts, chain) }
    invariant every i in 0..done { finished.has(starts[i]) }
    invariant if found.is_empty() { is_ranked(parts, finished) }

    if finished.has(start) { continue }
    depths[start] = 0
    way.push(Stop { number: start, untried: next_numbers(parts, start) })
    while not way.is_empty() {
      invariant is_way(parts, way, depths, finished)
      invariant every chain in found { is_loop(parts, chain) }
      invariant every i in 0..done { finished.has(starts[i]) }
      invariant finished.has(start) or way.first()?.number == start
      invariant if found.is_empty() {
        is_ranked(parts, finished) and misses_none(parts, way, finished)
      }

      last = way.size - 1
      next = way[last].untried.pop() else {
        finished[way[last].number] = finished.size
        way.truncate(last)
        continue
      }

      if finished.has(next) { continue }
      if depths.get(next) is some(depth) {
        found.push(way[depth..].map(it => it.number) + [next])
        give_up(parts, edit way, depths, edit finished, depth)
      } else {
        depths[next] = way.size
        way.push(Stop { number: next, untried: next_numbers(parts, next) })
      }
    }
  }

  prove every chain: List<Text> {
    if found.is_empty() and is_loop(parts, chain) {
      every start in starts { not chain.has(start) }
    }
  } by {
    if found.is_empty() { ranked_have_no_loop(parts, finished, chain) }
  }

  found
}

// Takes a loop's parts off the way and out of the search, so that no other loop has them.
fn give_up(
  parts: Parts,
  edit way: List<Stop>,
  depths: Map<Text, Int>,
  edit finished: Map<Text, Int>,
  from: Int,
) {
  proved require 0 <= from < way.size and is_way(parts, way, depths, finished)
  claim is_way(parts, way, depths, finished) and way == (old way)[..from]
  claim every number, _ in old finished { finished.has(number) }
  claim finished.has((old way)[from].number)

  while way.size > from and way.pop() is some(stop) {
    invariant is_way(parts, way, depths, finished)
    invariant from <= way.size <= (old way).size and way == (old way)[..way.size]
    invariant every i in way.size..(old way).size { finished.has((old way)[i].number) }

    finished[stop.number] = finished.size
  }
}

// The way is a chain of unfinished parts, and `depths` finds each of them on it.
spec fn is_way(
  parts: Parts,
  way: [Stop],
  depths: Map<Text, Int>,
  finished: Map<Text, Int>,
) -> Bool {
  (every i in 1..way.size { is_replaced_by(parts, way[i - 1].number, way[i].number) })
    and (every i, stop in way {
      depths.get(stop.number) == i
        and not finished.has(stop.number)
        and stop.untried.all(it => is_replaced_by(parts, stop.number, it))
    })
    and every number, at in depths {
      finished.has(number) or (0 <= at < way.size and way[at].number == number)
    }
}

// Each replacement of a part on the way is finished, still to try, or next on the way.
spec fn misses_none(parts: Parts, way: [Stop], finished: Map<Text, Int>) -> Bool {
  every i in 0..way.size {
    every later: Text {
      if is_replaced_by(parts, way[i].number, later) {
        finished.has(later)
          or way[i].untried.has(later)
          or (i + 1 < way.size and way[i + 1].number == later)
      }
    }
  }
}

// Each part was finished after all of its replacements.
spec fn is_ranked(parts: Parts, finished: Map<Text, Int>) -> Bool {
  every earlier, rank in finished {
    rank < finished.size and every later: Text {
      if is_replaced_by(parts, earlier, later) {
        finished.get(later) is some(lower) and lower < rank
      }
    }
  }
}

// The ranks would have to fall all the way round.
proof fn ranked_have_no_loop(parts: Parts, finished: Map<Text, Int>, chain: [Text]) {
  require is_ranked(parts, finished)
  claim if is_loop(parts, chain) { chain.all(it => not finished.has(it)) }

  if not is_loop(parts, chain) { return }
  at = chain.find_where(it => finished.has(it)) else return
  prove every i in at..chain.size { finished.has(chain[i]) }
  prove every i in 1..chain.size {
    finished.get(chain[i]) is some(rank) and rank < finished[chain[0]]
  }
}

// When some parts change, any new loop has to go through one of them.
pub proof fn new_loop_has_changed_parts(before: Parts, after: Parts, numbers: [Text]) {
  require every number: Text {
    numbers.has(number) or identical(after.row(number), before.row(number))
  }

  require every number in numbers { not is_on_loop(after, number) }
  claim if has_no_loop(before) { has_no_loop(after) }

  prove every chain: List<Text> {
    if is_loop(after, chain) { is_loop(before, chain) }
  }
}

// Apart from its first link, a loop through the part that has changed was there before.
pub proof fn loop_led_back(
  before: Parts,
  after: Parts,
  number: Text,
  status: Status,
  found: List<Text>,
) {
  require after.differs_only_at(before, number) and after.row(number)?.status == status
  require found.all(it => it.size <= Size.max_items()) and goes_round_once(after, found, number)
  claim status.replacements().any(it => leads_to(before, it.number, number))

  prove is_replaced_by(after, found[0], found[1])
  prove runs(before, Chain { numbers: found[1..] }, found[1], number)
  prove leads_to(before, found[1], number)
}

pub proof fn leads_to_itself(parts: Parts, number: Text) {
  require number.size <= Size.max_items()
  claim leads_to(parts, number, number)

  prove runs(parts, Chain { numbers: [number] }, number, number)
}

pub proof fn leads_further(parts: Parts, from: Text, earlier: Text, later: Text) {
  require max(earlier.size, later.size) <= Size.max_items()
    and is_replaced_by(parts, earlier, later)
  claim if leads_to(parts, from, earlier) { leads_to(parts, from, later) }

  prove every chain: Chain {
    if runs(parts, chain, from, earlier) { leads_to(parts, from, later) }
  } by {
    prove runs(parts, Chain { numbers: chain.numbers + [later] }, from, later)
  }
}

// No chain leaves a set that has the replacements of each of its parts.
pub proof fn stays_within(parts: Parts, reached: Set<Text>, from: Text, to: Text) {
  require reached.has(from)
  require every earlier: Text, later: Text {
    if reached.has(earlier) and is_replaced_by(parts, earlier, later) { reached.has(later) }
  }

  claim if leads_to(parts, from, to) { reached.has(to) }

  prove every chain: Chain {
    if runs(parts, chain, from, to) { reached.has(to) }
  } by {
    prove every i in 0..chain.numbers.size { reached.has(chain.numbers[i]) }
  }
}
