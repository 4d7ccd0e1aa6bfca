// Works out what a maker's sheet would do to the catalog, and what's wrong with it.
import json { Json }
import ../share/problems { Problem }
import ../share/values { Description, Reason, SheetRow, max_replacements, part_number }
import ./loops
import ./state { Part, Parts, Replacement, Status }

// `reason` is for the old parts whose rows have none.
pub data Sheet { rows: List<SheetRow>, reason: Reason? }

// In each of these, `line` is that of the old part's first row. `overrules` is a notice's id.
pub data Draft { number: Text, line: Int, status: Status, reason: Reason, overrules: Int? }
pub data Entry { number: Text, line: Int, description: Description }
pub data PassedOver { number: Text, line: Int, notice_id: Int }

// Each list is in the sheet's order. An old part whose own rows have a problem is in no other.
pub data Plan {
  problems: List<Problem> = [],
  entries: List<Entry> = [],
  notices: List<Draft> = [],
  passed_over: List<PassedOver> = [],
}

// No two plans have the same text. A Status is written out here, since it's a saved type.
pub fn Plan.to_json(self) -> Text {
  Plan { problems, entries, notices, passed_over } = self
  drafts = notices.map(draft => {
    Draft { number, line, status, reason, overrules } = draft
    (
      copy number,
      line,
      status.replacements().map(it => (copy it.number, it.quantity)),
      copy reason,
      overrules,
    )
  })

  json.encode(problems) + json.encode(entries) + json.encode(drafts) + json.encode(passed_over)
}

Entry is Json
PassedOver is Json

// Each old part's rows, in the order of their first.
type OldParts = Map<Text, List<SheetRow>>

pub fn plan_for(parts: Parts, sheet: Sheet) -> Plan {
  claim is_true_to(parts, sheet, result)

  // No row is dropped without a problem.
  claim every row in sheet.rows { is_dealt_with(result, part_number(row.old_part)) }

  old_parts = by_old_part(sheet.rows)
  var plan = Plan {}
  for number, rows in old_parts {
    invariant is_true_to(parts, sheet, plan)
    invariant every it, _ in old_parts { _rest.has(it) or is_dealt_with(plan, it) }
    invariant every it in plan.entries { not _rest.has(it.number) }
    invariant every it in plan.notices { not _rest.has(it.number) }

    problems = replacement_problems(parts, old_parts, number, rows)
      + disagreements(number, "descriptions", rows, it => it.description.map(text => Text(text)))
      + disagreements(number, "reasons", rows, it => it.reason.map(text => Text(text)))
    plan.add(parts.get(number), number, rows, sheet.reason, problems)
  }

  plan.problems.append(loop_problems(parts, old_parts))
  plan.problems.sort_by(it => it.lines.first() else 0)
  plan
}

// Each old part has at most one notice, which says what its rows do and names the one that it
// overrules. Only numbers that aren't in the catalog are entered.
pub spec fn is_true_to(parts: Parts, sheet: Sheet, plan: Plan) -> Bool {
  plan.notices.all_distinct(it => it.number)
    and plan.entries.all_distinct(it => it.number)
    and (every it in plan.notices {
      is_said_by(rows_for(sheet.rows, it.number), it.status)
        and it.overrules == parts.row(it.number)?.notice_id
    })
    and every it in plan.entries { parts.row(it.number) is none }
}

spec fn is_dealt_with(plan: Plan, number: Text) -> Bool {
  not plan.problems.is_empty()
    or plan.notices.any(it => it.number == number)
    or plan.passed_over.any(it => it.number == number)
}

spec fn rows_for(rows: [SheetRow], number: Text) -> List<SheetRow> {
  rows.filter(it => part_number(it.old_part) == number)
}

spec fn is_said_by(rows: [SheetRow], status: Status) -> Bool {
  match status {
    :replaced(replacements) => replacements.size == rows.size and every i in 0..rows.size {
      rows[i].replacement is some(it)
        and replacements[i].number == part_number(it.number)
        and replacements[i].quantity == it.quantity
    }
    :discontinued => rows.size == 1 and rows[0].replacement is none
    :current => false
  }
}

fn by_old_part(rows: [SheetRow]) -> OldParts {
  claim every number, own in result { own == rows_for(rows, number) and own.size > 0 }
  claim every row in rows { result.has(part_number(row.old_part)) }

  var old_parts: OldParts = Map()
  for done, row in rows {
    invariant every number: Text {
      (old_parts.get(number) else []) == rows_for(rows[..done], number)
    }

    old_parts.get_or_insert(part_number(row.old_part), []).push(row)
  }

  old_parts
}

// `saved` is the old part as the catalog has it.
fn Plan.add(
  edit self,
  saved: Part?,
  number: Text,
  rows: [SheetRow],
  sheet_reason: Reason?,
  take problems: List<Problem>,
) {
  (line, status) = (rows[0].line, status_of(rows))
  description = rows.filter_map(it => copy it.description).first()
  reason = rows.filter_map(it => copy it.reason).first() else sheet_reason
  repeated = if saved is some(part) and says_the_same(part.status, status) {
    part.notice_id
  } else {
    none
  }

  if saved is none and description is none {
    problems.push(Problem.at(line, "{number} isn't in the catalog, so it needs a description."))
  }

  if repeated is none and reason is none {
    problems.push(
      Problem.at(line, "{number} needs a reason. Give it one, or type one for the sheet.")
    )
  }

  if not problems.is_empty() {
    @problems.append(problems)
  } else if repeated is some(notice_id) {
    @passed_over.push(PassedOver { number, line, notice_id })
  } else if reason is some(why) {
    @notices.push(Draft { number, line, status, reason: why, overrules: saved?.notice_id })
    if saved is none and description is some(text) {
      @entries.push(Entry { number, line, description: text })
    }
  }
}

pub fn new_part(row: SheetRow) -> Text? { row.replacement.map(it => part_number(it.number)) }

// Too many replacements are a problem, and then the first few only serve to look for loops.
fn status_of(rows: [SheetRow]) -> Status {
  claim if rows.size > 0 and make_one_notice(rows) { is_said_by(rows, result) }

  var replacements = rows.filter_map(row => row.replacement.map(it => Replacement {
    number: part_number(it.number),
    quantity: it.quantity,
  }))

  replacements.truncate(max_replacements)
  if replacements.is_empty() { :discontinued } else { :replaced(replacements) }
}

spec fn make_one_notice(rows: [SheetRow]) -> Bool {
  rows.size <= 20 and (rows.size == 1 or rows.all(it => it.replacement is not none))
}

fn says_the_same(saved: Status, status: Status) -> Bool {
  saved is not :current
    and saved.replacements().sorted_by(it => it.number[..])
      == status.replacements().sorted_by(it => it.number[..])
}

fn replacement_problems(
  parts: Parts,
  old_parts: OldParts,
  number: Str,
  rows: [SheetRow],
) -> List<Problem> {
  claim if result.is_empty() { make_one_notice(rows) }

  var problems = List<Problem>(), lines = Map<Text, Int>()
  for i, row in rows {
    invariant if problems.is_empty() { make_one_notice(rows[..i]) }

    if i > 0 and (row.replacement is none or rows[0].replacement is none) {
      message = "{number} is on line {rows[0].line} too. A part that nothing replaces can only have one row."
      problems.push(Problem.at(row.line, message))
    } else if i == max_replacements {
      problems.push(
        Problem.at(row.line, "{number} can have up to {max_replacements} replacements.")
      )
    }

    new = new_part(row) else continue
    if lines.get(new) is some(line) {
      problems.push(
        Problem.at(row.line, "{new} is listed twice for {number}, here and on line {line}.")
      )
      continue
    }

    lines[new] = row.line
    if not parts.has(new) and not old_parts.has(new) {
      problems.push(Problem.at(row.line, "{new} isn't in the catalog. Enter it as a part first."))
    }
  }

  problems
}

// The rows whose `cell` is neither blank nor the same as the first one that's filled in.
fn disagreements(
  number: Str,
  what: Str,
  rows: [SheetRow],
  cell: fn(SheetRow) -> Text?,
) -> List<Problem> {
  first = rows.first_where(it => cell(it) is not none) else return []
  rows
    .filter(it => cell(it) is not none and cell(it) != cell(first))
    .map(it => Problem.at(it.line, "{number} has two {what}, here and on line {first.line}."))
}

fn loop_problems(parts: Parts, old_parts: OldParts) -> List<Problem> {
  var trial = copy parts
  for number, rows in old_parts {
    // allow(lost-edit): This copy is only searched, and only its statuses count.
    trial.put(number, Part { description: "On trial", pack_size: 1, status: status_of(rows) })
  }

  loops.loops_from(trial, old_parts.keys()).map(chain => {
    var lines = List<Int>()
    for i in 1..chain.size {
      rows = old_parts.get(chain[i - 1]) else continue
      if rows.first_where(it => new_part(it) == chain[i]) is some(row) { lines.push(row.line) }
    }

    Problem { lines: lines.sorted(), message: loops.refusal(chain) }
  })
}
