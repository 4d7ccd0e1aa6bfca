// What it means for the order that a buyer reads to be right. This goes by just the catalog and the
// list, and not by how the order was worked out. It's only for proofs.
import ./amounts { Amount }
import ./explaining { Gap, OrderRow, ShownLine, ShownOrder, ShownStep, Source }
import ./ordering { is_current }
import ./shown { ShownAmount, Standing }
import ./state { Parts }
import ./tracing { is_replaced, is_too_large }

pub spec fn is_right_order(parts: Parts, lines: [Amount], order: ShownOrder) -> Bool {
  order.lines.size == lines.size
    and (every i in 0..lines.size { is_right_line(parts, lines[i], order.lines[i]) })
    and (every row in order.rows { is_right_row(parts, order.lines, row) })
    and (every gap in order.gaps { is_right_gap(parts, order.lines, gap) })
    and (every i in 1..order.rows.size { order.rows[i - 1].number < order.rows[i].number })
    and order.gaps.all_distinct(gap => gap.missing.number)
    and every number: Text {
      if not is_replaced(parts, number) and needed(order.lines, number) > 0 {
        order.rows.any(it => it.number == number)
          or order.gaps.any(it => it.missing.number == number)
      }
    }
}

// ## A line and its steps

pub spec fn is_right_line(parts: Parts, asked: Amount, line: ShownLine) -> Bool {
  shows(parts, line.asked, asked.number, asked.pieces)
    and if line.is_too_large {
      is_too_large(parts, asked) and line.steps.is_empty()
    } else {
      are_right_steps(parts, asked, line.steps)
    }
}

// Each retired part that the line reaches has one step, which takes all the pieces that arrive.
pub spec fn are_right_steps(parts: Parts, asked: Amount, steps: [ShownStep]) -> Bool {
  (every step in steps {
    is_by_notice(parts, step)
      and step.takes.pieces == arrived(asked, steps, step.takes.number)
      and step.gives.all(it => it.pieces <= 1_000_000_000)
  })
    and (every number: Text {
      if is_retired(parts, number) and arrived(asked, steps, number) > 0 {
        steps.any(it => it.takes.number == number)
      }
    })
    and every i in 0..steps.size {
      (every j in 0..i { steps[j].takes.number != steps[i].takes.number })
        and every j in i..steps.size {
          steps[j].gives.all(it => it.number != steps[i].takes.number)
        }
    }
}

// The step gives what its part's latest notice says, which is nothing if that's discontinued.
pub spec fn is_by_notice(parts: Parts, step: ShownStep) -> Bool {
  part = parts.row(step.takes.number) else return false
  replacements = part.status.replacements()
  part.status is not :current
    and part.notice_id == step.notice_id
    and step.gives.size == replacements.size
    and every i in 0..replacements.size {
      shows(
        parts,
        step.gives[i],
        replacements[i].number,
        step.takes.pieces * replacements[i].quantity,
      )
    }
}

spec fn is_retired(parts: Parts, number: Text) -> Bool {
  parts.row(number)?.status is some(:replaced(_) | :discontinued)
}

pub spec fn shows(parts: Parts, it: ShownAmount, number: Text, pieces: Int) -> Bool {
  it.number == number
    and it.pieces == pieces
    and it.standing == Standing.of(parts.row(number)?.status)
}

pub spec fn pieces_in(amounts: [ShownAmount], number: Text) -> Int {
  amounts.sum(it => if it.number == number { it.pieces } else { 0 })
}

pub spec fn given_by(steps: [ShownStep], number: Text) -> Int {
  steps.sum(step => pieces_in(step.gives, number))
}

spec fn arrived(asked: Amount, steps: [ShownStep], number: Text) -> Int {
  (if asked.number == number { asked.pieces } else { 0 }) + given_by(steps, number)
}

// ## The rows and the gaps

// How many pieces of a part a line asks for, or its steps give.
pub spec fn needed_by(line: ShownLine, number: Text) -> Int {
  if line.is_too_large {
    0
  } else {
    pieces_in([line.asked], number) + given_by(line.steps, number)
  }
}

pub spec fn needed(lines: [ShownLine], number: Text) -> Int {
  lines.sum(line => needed_by(line, number))
}

pub spec fn needed_for(lines: [ShownLine], listed: Text, number: Text) -> Int {
  lines.sum(line => if line.asked.number == listed { needed_by(line, number) } else { 0 })
}

pub spec fn is_right_row(parts: Parts, lines: [ShownLine], row: OrderRow) -> Bool {
  is_current(parts, row.number)
    and parts.row(row.number)?.pack_size == row.pack_size
    and row.needed == needed(lines, row.number)
    and row.needed > 0
    and row.packs * row.pack_size == row.needed + row.surplus
    and 0 <= row.surplus < row.pack_size
    and are_sources_of(lines, row.number, row.sources)
}

pub spec fn is_right_gap(parts: Parts, lines: [ShownLine], gap: Gap) -> Bool {
  shows(parts, gap.missing, gap.missing.number, needed(lines, gap.missing.number))
    and gap.missing.pieces > 0
    and gap.missing.standing is :discontinued | :unknown
    and are_sources_of(lines, gap.missing.number, gap.sources)
}

// Each source has what the lines with its number need, and together they have all that's needed.
pub spec fn are_sources_of(lines: [ShownLine], number: Text, sources: [Source]) -> Bool {
  (every it in sources {
    it.pieces > 0 and it.pieces == needed_for(lines, it.number, number)
  })
    and sources.all_distinct(it => it.number)
    and sources.sum(it => it.pieces) == needed(lines, number)
}
