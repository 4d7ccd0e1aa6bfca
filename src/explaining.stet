// An order as the page shows it, with where each quantity came from.
import calls
import fields
import server/backend { User }
import ../share/values { Quantity, part_number }
import ./amounts { Amount, pieces_of }
import ./merging
import ./ordering { Purchase }
import ./right_order {
  are_right_steps, given_by, is_by_notice, is_right_gap, is_right_line, is_right_order,
  is_right_row, pieces_in, shows,
}
import ./shown { ShownAmount }
import ./sourcing { are_ends_of, has_ends, needs_the_same, sources_by_part }
import ./state { Notices, Parts, State }
import ./tracing { Step, Trace, is_replaced, is_too_large, is_trace_of, pieces_given }

// One substitution, and the notice behind it. It gives nothing if the part is discontinued.
// There can be very many, so a step has no text that's longer than a part number.
pub data ShownStep { takes: ShownAmount, gives: List<ShownAmount>, notice_id: Int }

// What a step shows of its notice.
pub data Why { reason: Text, at: Moment }

// A line that `is_too_large` has no steps, and isn't counted in the order.
pub data ShownLine {
  asked: ShownAmount,
  description: Text,
  steps: List<ShownStep>,
  is_too_large: Bool,
}

// How many pieces of a part are needed because this `number` is on the list.
pub data Source { key number: Text, pieces: Int }

pub data OrderRow {
  key number: Text,
  description: Text,
  sources: List<Source>,
  needed: Int,
  pack_size: Int,
  packs: Int,
  surplus: Int,
}

pub OrderRow is fields.Fields

// A part that's needed and can't be ordered. If it isn't in the catalog, `lookalikes` has the
// numbers that differ from it only in punctuation.
pub data Gap {
  missing: ShownAmount,
  description: Text,
  sources: List<Source>,
  lookalikes: List<Text>,
}

// `whys` has the notice of each step, by its id.
pub data ShownOrder {
  lines: List<ShownLine>,
  rows: List<OrderRow>,
  gaps: List<Gap>,
  whys: Map<Int, Why>,
}

// What to order in place of one part, with no list.
export query one_part(_: User, db: State, typed: Text, quantity: Quantity) -> ShownOrder {
  claim if succeeds {
    is_right_order(db.parts, [Amount { number: part_number(typed), pieces: quantity }], result)
  }

  explain(db.parts, db.notices, [Amount { number: part_number(typed), pieces: quantity }])
    else fail calls.invalid("This part has too many steps to show.")
}

// Returns none if there are too many steps to show.
pub fn explain(parts: Parts, notices: Notices, lines: [Amount]) -> ShownOrder? {
  claim if result is some(it) { is_right_order(parts, lines, it) }

  // "My lists" takes its counts straight from `order_for`, which is quicker.
  claim if ordering.order_for(parts, lines) returns found {
    result is some(sent)
      and sent.rows.size == found.purchases.size
      and sent.gaps.size == found.left_out.size
      and sent.lines.count(it => it.is_too_large) == found.traces.count(it => it is none)
  }

  claim if result is not none { ordering.order_for(parts, lines) returns _ }

  order = ordering.order_for(parts, lines) catch _ { return none }
  shown_lines = List.filled_by(lines.size, i => line(parts, lines[i], order.traces[i]))
  prove are_ends_of(parts, shown_lines, order.traces)
  proof needs_the_same(parts, shown_lines, order.traces)
  sources = sources_by_part(parts, shown_lines, order.traces)
  rows = order.purchases.map(it => row(parts, it, sources[it.number]))
  gaps = order.left_out.map(it => gap(parts, it, sources[it.number]))
  prove every it in rows { is_right_row(parts, shown_lines, it) }
  prove every it in gaps { is_right_gap(parts, shown_lines, it) }
  prove rows.all_distinct(it => it.number)
  prove gaps.all_distinct(it => it.missing.number)
  prove every number: Text {
    if not is_replaced(parts, number) and right_order.needed(shown_lines, number) > 0 {
      rows.any(it => it.number == number) or gaps.any(it => it.missing.number == number)
    }
  }

  whys = whys_of(notices, shown_lines)
  ShownOrder { lines: shown_lines, rows: rows.sorted_by(it => it.number[..]), gaps, whys }
}

fn whys_of(notices: Notices, lines: [ShownLine]) -> Map<Int, Why> {
  var whys = Map<Int, Why>()
  for it in lines {
    for ShownStep { notice_id, .. } in it.steps {
      if whys.has(notice_id) { continue }
      notice = notices.get(notice_id) else panic("a notice is never removed")
      whys[notice_id] = Why { reason: notice.reason, at: notice.at }
    }
  }

  whys
}

fn amount(parts: Parts, it: Amount) -> ShownAmount {
  claim shows(parts, result, it.number, it.pieces)

  shown.amount(parts, it.number, it.pieces)
}

fn line(parts: Parts, asked: Amount, trace: Trace?) -> ShownLine {
  proved require if trace is some(found) {
    is_trace_of(parts, asked, found)
  } else {
    is_too_large(parts, asked)
  }

  claim is_right_line(parts, asked, result) and result.is_too_large == (trace is none)
  claim has_ends(parts, result, trace)

  ShownLine {
    asked: amount(parts, asked),
    description: shown.description(parts, asked.number),
    steps: if trace is some(found) { steps(parts, asked, found) } else { [] },
    is_too_large: trace is none,
  }
}

fn steps(parts: Parts, asked: Amount, trace: Trace) -> List<ShownStep> {
  proved require is_trace_of(parts, asked, trace)
  claim are_right_steps(parts, asked, result)
  claim every number: Text {
    given_by(result, number) == pieces_given(trace.steps, number)
  }

  merged = merging.steps_of(parts, asked, trace)
  all = merged.map(it => step(parts, it))
  prove every number: Text { given_by(all, number) == pieces_given(merged, number) }
  prove every it in all { is_by_notice(parts, it) }
  prove every it in all { it.gives.all(given => given.pieces <= 1_000_000_000) }
  all
}

fn step(parts: Parts, it: Step) -> ShownStep {
  claim shows(parts, result.takes, it.takes.number, it.takes.pieces)
  claim parts.row(it.takes.number)?.notice_id == result.notice_id
  claim result.gives.size == it.gives.size and every i in 0..it.gives.size {
    shows(parts, result.gives[i], it.gives[i].number, it.gives[i].pieces)
  }

  claim every number: Text {
    pieces_in(result.gives, number) == pieces_of(it.gives, number)
  }

  notice_id = parts.get(it.takes.number)?.notice_id else panic("only a notice retires a part")
  ShownStep {
    takes: amount(parts, it.takes),
    gives: it.gives.map(given => amount(parts, given)),
    notice_id,
  }
}

fn row(parts: Parts, purchase: Purchase, sources: [Source]) -> OrderRow {
  Purchase { number, needed, pack_size, packs, surplus } = purchase
  part = parts.get(number) else panic("only the catalog's parts are bought")
  OrderRow { number, description: part.description, sources, needed, pack_size, packs, surplus }
}

fn gap(parts: Parts, missing: Amount, sources: [Source]) -> Gap {
  lookalikes = shown.lookalikes(parts, missing.number)
  description = shown.description(parts, missing.number)
  Gap { missing: amount(parts, missing), description, sources, lookalikes }
}
