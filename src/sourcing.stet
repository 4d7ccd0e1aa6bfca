// Works out which of a list's numbers each part is needed for.
import ./amounts { Amount, combined, pieces_of }
import ./explaining { ShownLine, Source }
import ./ordering { total_needed }
import ./right_order { are_sources_of, needed, needed_by, needed_for }
import ./state { Parts }
import ./tracing { Trace, is_replaced }

// The line shows a need for just what its trace ends in.
pub spec fn has_ends(parts: Parts, line: ShownLine, trace: Trace?) -> Bool {
  every number: Text {
    if not is_replaced(parts, number) {
      needed_by(line, number)
        == if trace is some(found) { pieces_of(found.ends, number) } else { 0 }
    }
  }
}

pub spec fn are_ends_of(parts: Parts, lines: [ShownLine], traces: [Trace?]) -> Bool {
  lines.size == traces.size and every i in 0..lines.size { has_ends(parts, lines[i], traces[i]) }
}

// Lines that have the same number count as one source.
pub fn sources_by_part(
  parts: Parts,
  lines: [ShownLine],
  traces: [Trace?],
) -> Map<Text, List<Source>> {
  proved require are_ends_of(parts, lines, traces)
  claim every number, sources in result {
    is_replaced(parts, number) or are_sources_of(lines, number, sources)
  }

  var shares = Map<Text, List<Amount>>()
  for i, line in lines {
    invariant every number: Text {
      is_replaced(parts, number) or are_shares_of(lines[..i], number, shares.get(number) else [])
    }

    trace = traces[i] else continue
    add_shares(edit shares, line.asked.number, trace.ends)
  }

  var sources = Map<Text, List<Source>>()
  for number, all in shares { sources[number] = as_sources(all) }
  sources
}

spec fn are_shares_of(lines: [ShownLine], number: Text, shares: [Amount]) -> Bool {
  shares.sum(it => it.pieces) == needed(lines, number) and every listed: Text {
    pieces_of(shares, listed) == needed_for(lines, listed, number)
  }
}

fn add_shares(edit shares: Map<Text, List<Amount>>, listed: Text, ends: [Amount]) {
  claim every number: Text {
    has_grown(
      (old shares).get(number) else [],
      shares.get(number) else [],
      listed,
      pieces_of(ends, number),
    )
  }

  for done, end in ends {
    invariant every number: Text {
      has_grown(
        (old shares).get(number) else [],
        shares.get(number) else [],
        listed,
        pieces_of(ends[..done], number),
      )
    }

    shares.get_or_insert(end.number, []).push(Amount { number: listed, pieces: end.pieces })
  }
}

spec fn has_grown(before: [Amount], after: [Amount], listed: Text, pieces: Int) -> Bool {
  after.sum(it => it.pieces) == before.sum(it => it.pieces) + pieces and every other: Text {
    pieces_of(after, other) == pieces_of(before, other) + if other == listed { pieces } else { 0 }
  }
}

fn as_sources(shares: [Amount]) -> List<Source> {
  claim every it in result { it.pieces > 0 and it.pieces == pieces_of(shares, it.number) }
  claim result.all_distinct(it => it.number)
  claim result.sum(it => it.pieces) == shares.sum(it => it.pieces)

  combined(shares).map(it => Source { number: it.number, pieces: it.pieces })
}

pub proof fn needs_the_same(parts: Parts, lines: [ShownLine], traces: [Trace?]) {
  require are_ends_of(parts, lines, traces)
  claim every number: Text {
    is_replaced(parts, number) or needed(lines, number) == total_needed(traces, number)
  }

  if lines.size > 0 {
    needs_the_same(parts, lines[..lines.size - 1], traces[..traces.size - 1])
  }
}
