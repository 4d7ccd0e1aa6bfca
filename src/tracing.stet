// Follows an amount of one part through its replacements, to the parts that nothing has replaced.
import ./amounts { Amount, combined, pieces_of }
import ./state { Parts }

// Quantities multiply along a chain, so a long one could give a number that's too large to count.
const max_pieces = 1_000_000_000

// One substitution.
pub data Step { takes: Amount, gives: List<Amount> }

// A part among the `ends` is current, discontinued or not in the catalog.
pub data Trace { steps: List<Step>, ends: List<Amount> }

// Each step is what the catalog says, and the chain is followed to its ends. No piece is lost or
// made up, since all that comes in of each part is either replaced or left at an end.
pub spec fn is_trace_of(parts: Parts, start: Amount, trace: Trace) -> Bool {
  (every step in trace.steps { follows_catalog(parts, step) })
    and (every end in trace.ends { not is_replaced(parts, end.number) })
    and every number: Text {
      pieces_of([start], number) + net_gain(trace.steps, number) == pieces_of(trace.ends, number)
    }
}

spec fn is_replaced(parts: Parts, number: Text) -> Bool {
  parts.row(number)?.status is some(:replaced(_))
}

spec fn follows_catalog(parts: Parts, step: Step) -> Bool {
  parts.row(step.takes.number)?.status is some(:replaced(replacements))
    and step.gives.size == replacements.size
    and every i in 0..replacements.size {
      step.gives[i].number == replacements[i].number
        and step.gives[i].pieces == step.takes.pieces * replacements[i].quantity
    }
}

spec fn net_gain(steps: [Step], number: Text) -> Int {
  steps.sum(step => pieces_of(step.gives, number) - pieces_of([step.takes], number))
}

// Returns none if a step would give more than `max_pieces` of a part.
pub fn trace(parts: Parts, start: Amount) -> Trace? {
  claim if result is some(found) { is_trace_of(parts, start, found) }

  // Each round makes one substitution on every branch. Branches that meet are combined, since
  // otherwise their number could double in each round.
  var steps = List<Step>(), ends = List<Amount>(), round: List<Amount> = [copy start]
  while not round.is_empty() {
    invariant every number: Text {
      pieces_of([start], number) + net_gain(steps, number)
        == pieces_of(ends, number) + pieces_of(round, number)
    }

    var next_round = List<Amount>()
    for done, amount in round {
      invariant every number: Text {
        pieces_of([start], number) + net_gain(steps, number) + pieces_of(round[..done], number)
          == pieces_of(ends, number) + pieces_of(round, number) + pieces_of(next_round, number)
      }

      if parts.get(amount.number)?.status is some(:replaced(replacements)) {
        if replacements.any(it => amount.pieces > max_pieces / it.quantity) { return none }
        gives =
          replacements.map(it => Amount { number: it.number, pieces: amount.pieces * it.quantity })
        next_round.extend(gives)
        steps.push(Step { takes: amount, gives })
      } else {
        ends.push(amount)
      }
    }

    round = combined(next_round)
  }

  totals = combined(ends)
  prove every step in steps { follows_catalog(parts, step) }
  prove every end in ends { not is_replaced(parts, end.number) }
  prove every end in totals { not is_replaced(parts, end.number) }
  Trace { steps, ends: totals }
}
