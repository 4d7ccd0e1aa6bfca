// Turns the lines of an old list into whole packs of current parts.
import ../share/values { PackSize }
import ./amounts { Amount, Pieces, combined, has_each_part_once, pieces_of }
import ./state { Parts }
import ./tracing { Trace, is_replaced, is_too_large, is_trace_of }

pub data Purchase { number: Text, needed: Pieces, pack_size: PackSize, packs: Int, surplus: Int }

// `traces` has one for each line, or none if that comes to too many pieces. The parts that are
// `left_out` are discontinued or not in the catalog. `named` counts the parts in its steps.
pub data Order {
  traces: List<Trace?>,
  purchases: List<Purchase>,
  left_out: List<Amount>,
  named: Int,
}

pub spec fn is_current(parts: Parts, number: Text) -> Bool {
  parts.row(number)?.status is some(:current)
}

// How many of a part all the lines together end in.
pub spec fn total_needed(traces: [Trace?], number: Text) -> Int {
  traces.sum(it => if it is some(trace) { pieces_of(trace.ends, number) } else { 0 })
}

// Fails with TooManySteps if the lines have more than can be shown.
pub fn order_for(parts: Parts, lines: [Amount]) -> Order {
  claim if succeeds {
    result.traces.size == lines.size and 0 <= result.named <= 600_000
  }

  claim if succeeds {
    every i in 0..lines.size {
      if result.traces[i] is some(trace) {
        is_trace_of(parts, lines[i], trace)
      } else {
        is_too_large(parts, lines[i])
      }
    }
  }

  // Only current parts are bought, each just once, for what all the lines need together.
  claim if succeeds {
    every it in result.purchases {
      is_current(parts, it.number)
        and parts.row(it.number)?.pack_size == it.pack_size
        and it.needed == total_needed(result.traces, it.number)
        and is_whole_packs(it)
    }
  }

  claim if succeeds {
    every i in 0..result.purchases.size {
      every j in 0..i { result.purchases[i].number != result.purchases[j].number }
    }
  }

  // Nothing that's needed goes unmentioned, and nothing that could be bought is left out.
  claim if succeeds {
    every number: Text {
      if total_needed(result.traces, number) > 0 {
        result.purchases.any(it => it.number == number)
          or result.left_out.any(it => it.number == number)
      }
    }
  }

  claim if succeeds {
    every it in result.left_out {
      not is_current(parts, it.number) and it.pieces == total_needed(result.traces, it.number)
    }
  }

  claim if succeeds {
    has_each_part_once(result.left_out)
      and result.left_out.all(it => not is_replaced(parts, it.number))
  }

  var traces = List<Trace?>(), ends = List<Amount>(), named = 0
  for line in lines {
    invariant every number: Text { pieces_of(ends, number) == total_needed(traces, number) }

    found = tracing.trace(parts, line, edit named)
    if found is some(trace) { ends.extend(trace.ends) }
    traces.push(found)
  }

  var purchases = List<Purchase>(), left_out = List<Amount>()
  totals = combined(ends)
  for done, total in totals {
    invariant every it in purchases { totals[..done].any(earlier => earlier.number == it.number) }
    invariant every i in 0..done {
      purchases.any(it => it.number == totals[i].number) or left_out.has(totals[i])
    }

    if parts.get(total.number) is some(part) and part.status is :current {
      purchases.push(in_packs(total, part.pack_size))
    } else {
      left_out.push(total)
    }
  }

  Order { traces, purchases, left_out, named }
}

// The buyer is never short, and never buys a pack that they could do without.
spec fn is_whole_packs(it: Purchase) -> Bool {
  it.packs * it.pack_size >= it.needed
    and (it.packs - 1) * it.pack_size < it.needed
    and it.surplus == it.packs * it.pack_size - it.needed
}

fn in_packs(total: Amount, pack_size: PackSize) -> Purchase {
  claim result.number == total.number and result.needed == total.pieces
  claim result.pack_size == pack_size and is_whole_packs(result)

  packs = total.pieces.ceil_div(pack_size)
  surplus = packs * pack_size - total.pieces
  Purchase { number: total.number, needed: total.pieces, pack_size, packs, surplus }
}
