// Follows an amount of one part through its replacements, to the parts that nothing has replaced.
import ./amounts { Amount, combined, has_each_part_once, pieces_of }
import ./state { Parts, Replacement, Status }

// Quantities multiply along a chain, so a long one could give a number that's too large to count.
const max_pieces = 1_000_000_000

// Even the largest Ratio can't take this many pieces over the limit.
const always_few_enough = max_pieces / 1_000

// An order's steps are all in memory at once, so there's a limit on how many parts they name.
pub const max_named = 600_000

pub data TooManySteps {}

// One substitution.
pub data Step { takes: Amount, gives: List<Amount> }

// A part among the `ends` is current, discontinued or not in the catalog.
pub data Trace { steps: List<Step>, ends: List<Amount> }

// Each step is what the catalog says, and the chain is followed to its ends. No piece is lost or
// made up, since all that comes in of each part is either replaced or left at an end.
pub spec fn is_trace_of(parts: Parts, start: Amount, trace: Trace) -> Bool {
  (every step in trace.steps { follows_catalog(parts, step) })
    and is_followed_up(parts, trace.steps, [])
    and (every number: Text {
      not is_over_limit(parts, number, pieces_taken(trace.steps, number))
    })
    and has_each_part_once(trace.ends)
    and (every end in trace.ends { not is_replaced(parts, end.number) })
    and every number: Text {
      pieces_of([start], number) + net_gain(trace.steps, number) == pieces_of(trace.ends, number)
    }
}

// If a step gives a part that has been replaced too, a later step takes it, or it is `waiting`.
pub spec fn is_followed_up(parts: Parts, steps: [Step], waiting: [Amount]) -> Bool {
  every i in 0..steps.size {
    every given in steps[i].gives {
      not is_replaced(parts, given.number)
        or waiting.any(it => it.number == given.number)
        or any j in i + 1..steps.size { steps[j].takes.number == given.number }
    }
  }
}

pub spec fn is_replaced(parts: Parts, number: Text) -> Bool {
  parts.row(number)?.status is some(:replaced(_))
}

pub spec fn follows_catalog(parts: Parts, step: Step) -> Bool {
  parts.row(step.takes.number)?.status is some(:replaced(replacements))
    and step.gives.size == replacements.size
    and every i in 0..replacements.size {
      step.gives[i].number == replacements[i].number
        and step.gives[i].pieces == step.takes.pieces * replacements[i].quantity
    }
}

pub spec fn pieces_given(steps: [Step], number: Text) -> Int {
  steps.sum(step => pieces_of(step.gives, number))
}

pub spec fn pieces_taken(steps: [Step], number: Text) -> Int {
  steps.sum(step => if step.takes.number == number { step.takes.pieces } else { 0 })
}

pub spec fn arrived(start: Amount, steps: [Step], number: Text) -> Int {
  pieces_of([start], number) + pieces_given(steps, number)
}

spec fn net_gain(steps: [Step], number: Text) -> Int {
  pieces_given(steps, number) - pieces_taken(steps, number)
}

// Whether so many pieces of some part arrive that replacing them would be over the limit.
pub spec fn is_too_large(parts: Parts, start: Amount) -> Bool {
  any steps: List<Step>, number: Text {
    can_follow(parts, start, steps) and is_over_limit(parts, number, arrived(start, steps, number))
  }
}

// The steps are what the catalog says, and take no more of any part than there is.
spec fn can_follow(parts: Parts, start: Amount, steps: [Step]) -> Bool {
  (every step in steps { follows_catalog(parts, step) })
    and every number: Text { pieces_of([start], number) + net_gain(steps, number) >= 0 }
}

// This spells out the billion, so that a slip in `max_pieces` can't change it too.
pub spec fn is_over_limit(parts: Parts, number: Text, pieces: Int) -> Bool {
  parts.row(number)?.status is some(:replaced(replacements))
    and replacements.any(it => pieces * it.quantity > 1_000_000_000)
}

// Returns none if a step would give more than `max_pieces` of a part. `named` counts the parts in
// all of an order's steps, and this gives up as soon as they're too many.
pub fn trace(parts: Parts, start: Amount, edit named: Int) -> Trace? {
  claim if succeeds {
    if result is some(found) {
      is_trace_of(parts, start, found)
    } else {
      is_too_large(parts, start)
    }
  }

  claim if succeeds and 0 <= old named <= max_named { 0 <= named <= max_named }

  // Each round makes one substitution on every branch. Branches that meet are combined, since
  // otherwise their number could double in each round.
  var steps = List<Step>(), ends = List<Amount>(), round: List<Amount> = [copy start]
  while not round.is_empty() {
    invariant is_followed_up(parts, steps, round)
    invariant every number: Text {
      pieces_of([start], number) + net_gain(steps, number)
        == pieces_of(ends, number) + pieces_of(round, number)
    }

    var next_round = List<Amount>()
    for done, amount in round {
      invariant is_followed_up(parts, steps, round[done..] + next_round)
      invariant every number: Text {
        pieces_of([start], number) + net_gain(steps, number) + pieces_of(round[..done], number)
          == pieces_of(ends, number) + pieces_of(round, number) + pieces_of(next_round, number)
      }

      status = parts.get(amount.number)?.status
      named += named_in_step(status)
      if named > max_named { fail TooManySteps {} }
      if status is some(:replaced(replacements)) {
        if gives_too_many(replacements, amount.pieces) {
          prove pieces_of(round[..done], amount.number) + amount.pieces
            <= pieces_of(round, amount.number)
          proof shows_too_large(parts, start, steps, amount.number, amount.pieces)
          return none
        }

        gives =
          replacements.map(it => Amount { number: it.number, pieces: amount.pieces * it.quantity })
        next_round.extend(gives)
        steps.push(Step { takes: amount, gives })
      } else {
        ends.push(amount)
      }
    }

    round = combined(next_round)
  }

  if oversized_part(parts, steps) is some(number) {
    proof shows_too_large(parts, start, steps, number, pieces_taken(steps, number))
    return none
  }

  totals = combined(ends)
  prove every step in steps { follows_catalog(parts, step) }
  prove every end in ends { not is_replaced(parts, end.number) }
  prove every end in totals { not is_replaced(parts, end.number) }
  Trace { steps, ends: totals }
}

// A step names its own part, and each replacement.
table named_in_step(status: Status?) -> Int {
  some(:replaced(replacements)) => 1 + replacements.size
  some(:discontinued)           => 1
  else                          => 0
}

fn gives_too_many(replacements: [Replacement], pieces: Int) -> Bool {
  claim result == replacements.any(it => pieces * it.quantity > 1_000_000_000)

  replacements.any(it => pieces > max_pieces / it.quantity)
}

// A part that's replaced in several rounds is shown as one step, so the limit is on its total too.
fn oversized_part(parts: Parts, steps: [Step]) -> Text? {
  claim if result is some(number) {
    is_over_limit(parts, number, pieces_taken(steps, number))
  } else {
    every number: Text {
      not is_over_limit(parts, number, pieces_taken(steps, number))
    }
  }

  // Nearly every line is too small for its totals to be worth working out.
  if steps.sum(it => it.takes.pieces) <= always_few_enough { return none }
  for total in combined(steps.map(it => copy it.takes)) {
    if parts.get(total.number)?.status is some(:replaced(replacements))
        and gives_too_many(replacements, total.pieces) {
      return copy total.number
    }
  }

  none
}

proof fn shows_too_large(
  parts: Parts,
  start: Amount,
  steps: List<Step>,
  number: Text,
  pieces: Int,
) {
  require can_follow(parts, start, steps) and is_over_limit(parts, number, pieces)
  require pieces <= arrived(start, steps, number)
  require steps.size <= Size.max_items() and number.size <= Size.max_items()
  claim is_too_large(parts, start)

  prove is_over_limit(parts, number, arrived(start, steps, number))
}
