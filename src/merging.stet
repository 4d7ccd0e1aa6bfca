// A part that's reached by chains of different lengths is replaced more than once. That reads
// better as one step, in the place of the last, by when all of its pieces have arrived.
import ./amounts { Amount, pieces_of }
import ./state { Parts }
import ./tracing {
  Step, Trace, arrived, follows_catalog, is_followed_up, is_replaced, is_trace_of, pieces_given,
  pieces_taken,
}

// Each part has one step, which comes after every step that gives some of it.
pub spec fn is_in_order(steps: [Step]) -> Bool {
  every i in 0..steps.size {
    (every j in 0..i { steps[j].takes.number != steps[i].takes.number })
      and every j in i..steps.size { steps[j].gives.all(it => it.number != steps[i].takes.number) }
  }
}

// A discontinued part has a step too, which gives nothing.
pub fn steps_of(parts: Parts, start: Amount, trace: Trace) -> List<Step> {
  proved require is_trace_of(parts, start, trace)
  claim is_in_order(result)
  claim every number: Text {
    pieces_given(result, number) == pieces_given(trace.steps, number)
  }

  claim every step in result {
    follows_catalog(parts, step)
      or (is_discontinued(parts, step.takes.number) and step.gives.is_empty())
  }

  claim every step in result {
    step.takes.pieces == arrived(start, trace.steps, step.takes.number)
  }

  claim every step in result { step.gives.all(it => it.pieces <= 1_000_000_000) }
  claim every number: Text {
    if (is_replaced(parts, number) or is_discontinued(parts, number))
        and arrived(start, trace.steps, number) > 0 {
      result.any(it => it.takes.number == number)
    }
  }

  merged = each_part_once(parts, trace.steps)
  dead_ends = trace.ends
    .filter(it => parts.get(it.number)?.status is some(:discontinued))
    .map(it => Step { takes: it, gives: [] })
  proof amounts.counts_its_own(trace.ends)
  prove every number: Text {
    if is_replaced(parts, number) { pieces_of(trace.ends, number) == 0 }
  }

  prove every step in merged { step.gives.all(it => it.pieces <= 1_000_000_000) }
  prove every number: Text {
    if pieces_taken(merged, number) > 0 { merged.any(it => it.takes.number == number) }
  }

  merged + dead_ends
}

pub spec fn is_discontinued(parts: Parts, number: Text) -> Bool {
  parts.row(number)?.status is some(:discontinued)
}

fn each_part_once(parts: Parts, all: [Step]) -> List<Step> {
  proved require (every step in all { follows_catalog(parts, step) })
    and is_followed_up(parts, all, [])
  claim every step in result { follows_catalog(parts, step) }
  claim every number: Text { pieces_taken(result, number) == pieces_taken(all, number) }
  claim every number: Text { pieces_given(result, number) == pieces_given(all, number) }
  claim every step in result { step.takes.pieces == pieces_taken(all, step.takes.number) }
  claim is_in_order(result)

  var last_first = List<Step>(), positions = Map<Text, Int>()
  for left, step in reverse all {
    invariant every number, at in positions {
      0 <= at < last_first.size and last_first[at].takes.number == number
    }

    invariant every i in 0..last_first.size { positions.get(last_first[i].takes.number) == i }
    invariant every it in all[left..] { positions.has(it.takes.number) }
    invariant every it in last_first {
      it.takes.pieces == pieces_taken(all[left..], it.takes.number)
    }

    invariant every number: Text {
      positions.has(number) or pieces_taken(all[left..], number) == 0
    }

    invariant every it in last_first { follows_catalog(parts, it) }
    invariant every number: Text {
      pieces_taken(last_first, number) == pieces_taken(all[left..], number)
    }

    invariant every number: Text {
      pieces_given(last_first, number) == pieces_given(all[left..], number)
    }

    invariant every i in 0..last_first.size {
      every given in last_first[i].gives {
        if is_replaced(parts, given.number) { positions.get(given.number) is some(at) and at < i }
      }
    }

    if positions.get(step.takes.number) is some(at) {
      last_first[at] = joined(last_first[at], step)
    } else {
      positions[step.takes.number] = last_first.size
      last_first.push(step)
    }
  }

  last_first.reversed()
}

// Both steps replace the same part, so they give the same parts in the same order.
fn joined(a: Step, b: Step) -> Step {
  require a.gives.size == b.gives.size
  claim result.takes.number == a.takes.number
    and result.takes.pieces == a.takes.pieces + b.takes.pieces
  claim result.gives.size == a.gives.size and every i in 0..a.gives.size {
    result.gives[i].number == a.gives[i].number
      and result.gives[i].pieces == a.gives[i].pieces + b.gives[i].pieces
  }

  claim if every i in 0..a.gives.size { a.gives[i].number == b.gives[i].number } {
    every number: Text {
      pieces_of(result.gives, number) == pieces_of(a.gives, number) + pieces_of(b.gives, number)
    }
  }

  var gives = List<Amount>()
  for i, it in a.gives {
    gives.push(Amount { number: it.number, pieces: it.pieces + b.gives[i].pieces })
  }

  Step { takes: Amount { number: a.takes.number, pieces: a.takes.pieces + b.takes.pieces }, gives }
}
