// An order as the page shows it, with where each quantity came from.
import fields
import server/backend { User }
import ../share/values { Quantity, part_number, without_punctuation }
import ./amounts { Amount }
import ./ordering { Order, Purchase }
import ./shown { ShownAmount }
import ./state { State }
import ./tracing { Step, Trace }

// One substitution, and the notice behind it. It gives nothing if the part is discontinued.
pub data ShownStep {
  takes: ShownAmount,
  gives: List<ShownAmount>,
  notice_id: Int,
  reason: Text,
  at: Moment,
}

// A line that `is_too_large` has no steps, and isn't counted in the order.
pub data ShownLine { asked: ShownAmount, steps: List<ShownStep>, is_too_large: Bool }

// How many pieces of a part are needed because this `number` is on the list.
pub data Source { key number: Text, pieces: Int }

pub data OrderRow {
  key number: Text,
  description: Text,
  sources: List<Source>,
  needed: Int,
  pack_size: Int,
  packs: Int,
  surplus: Int,
}

pub OrderRow is fields.Fields

// A part that's needed and can't be ordered. If it isn't in the catalog, `lookalikes` has the
// numbers that differ from it only in punctuation.
pub data Gap { missing: ShownAmount, sources: List<Source>, lookalikes: List<Text> }

pub data ShownOrder { lines: List<ShownLine>, rows: List<OrderRow>, gaps: List<Gap> }

// What to order in place of one part, with no list.
export query one_part(_: User, db: State, typed: Text, quantity: Quantity) -> ShownOrder {
  lines = [Amount { number: part_number(typed), pieces: quantity }]
  explain(db, lines, ordering.order_for(db.parts, lines))
}

pub fn explain(db: State, lines: [Amount], order: Order) -> ShownOrder {
  sources = sources_by_part(lines, order)
  ShownOrder {
    lines: List.filled_by(lines.size, i => line(db, lines[i], order.traces[i])),
    rows: order.purchases.map(it => row(db, it, sources[it.number])).sorted_by(it => it.number[..]),
    gaps: order.left_out.map(it => gap(db, it, sources[it.number])),
  }
}

fn described(db: State, amount: Amount) -> ShownAmount {
  shown.amount(db, amount.number, amount.pieces)
}

fn line(db: State, asked: Amount, trace: Trace?) -> ShownLine {
  ShownLine {
    asked: described(db, asked),
    steps: if trace is some(found) { steps(db, found) } else { [] },
    is_too_large: trace is none,
  }
}

fn steps(db: State, trace: Trace) -> List<ShownStep> {
  dead_ends = trace.ends.filter(it => db.parts.get(it.number)?.status is some(:discontinued))
  each_part_once(trace.steps).map(it => step(db, it.takes, it.gives))
    + dead_ends.map(it => step(db, it, []))
}

// A part that's reached by chains of different lengths is replaced more than once. That reads
// better as one step, in the place of the last, by when all of its pieces have arrived.
fn each_part_once(all: [Step]) -> List<Step> {
  var merged = Map<Text, Step>()
  for it in all.reversed() {
    if edit merged.get(it.takes.number) is some(later) {
      later.takes.pieces += it.takes.pieces
      later.gives = amounts.combined(later.gives + it.gives)
    } else {
      merged[it.takes.number] = it
    }
  }

  merged.values().reversed()
}

fn step(db: State, takes: Amount, gives: [Amount]) -> ShownStep {
  notice_id = db.parts.get(takes.number)?.notice_id else panic("only a notice retires a part")
  notice = db.notices.get(notice_id) else panic("a notice is never removed")
  ShownStep {
    takes: described(db, takes),
    gives: gives.map(it => described(db, it)),
    notice_id,
    reason: notice.reason,
    at: notice.at,
  }
}

fn row(db: State, purchase: Purchase, sources: [Source]) -> OrderRow {
  Purchase { number, needed, pack_size, packs, surplus } = purchase
  part = db.parts.get(number) else panic("only the catalog's parts are bought")
  OrderRow { number, description: part.description, sources, needed, pack_size, packs, surplus }
}

fn gap(db: State, missing: Amount, sources: [Source]) -> Gap {
  similar = db.parts.all_with_key(it => it.unpunctuated, without_punctuation(missing.number))
  lookalikes = if db.parts.has(missing.number) { [] } else { similar.limit(3).keys() }
  Gap { missing: described(db, missing), sources, lookalikes }
}

// Lines that have the same number count as one source.
fn sources_by_part(lines: [Amount], order: Order) -> Map<Text, List<Source>> {
  var shares = Map<Text, List<Amount>>()
  for i, asked in lines {
    trace = order.traces[i] else continue
    for end in trace.ends {
      shares.get_or_insert(end.number, []).push(Amount { number: asked.number, pieces: end.pieces })
    }
  }

  Map.of_pairs(shares.map((number, all) => {
    (copy number, amounts.combined(all).map(it => Source { number: it.number, pieces: it.pieces }))
  }))
}
