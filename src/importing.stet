// A maker's sheet of replacements, which an editor previews and then publishes.
import calls { Seen }
import codec
import json { Json }
import sha256
import server/backend { Tx, User }
import ../share/values { max_sheet_rows, part_number, stale_preview, too_many_rows }
import ./access
import ./changes { set_part }
import ./notices
import ./planning { Entry, Plan, Sheet }
import ./shown { ShownNotice }
import ./state { Changes, Part, Parts, State }

// `descriptions` has each part that the plan names, and `overruled` each notice that it overrules.
// `lookalikes` has, for each part to enter, a few numbers that differ from it only in punctuation.
pub data Preview {
  plan: Plan,
  fingerprint: Text,
  descriptions: Map<Text, Text>,
  overruled: Map<Int, ShownNotice>,
  lookalikes: Map<Text, List<Text>>,
}

export query preview(user: User, db: State, sheet: Sheet) -> Preview {
  access.check_editor(user.role)
  check_length(sheet)
  plan = planning.plan_for(db.parts, sheet)
  overruled = plan.notices
    .filter_map(it => it.overrules)
    .map(id => shown.notice(db, id, db.notices.get(id) else panic("a notice is never removed")))

  Preview {
    fingerprint: fingerprint(db.parts, db.changes, sheet, plan),
    descriptions: descriptions(db.parts, plan),
    overruled: Map.of(overruled, it => (it.id, copy it)),
    lookalikes: lookalikes(db.parts, plan),
    plan,
  }
}

// `previewed` is the fingerprint of the preview that the editor saw. Returns how many notices it
// made.
export mutation publish(edit db: State, edit tx: Tx, sheet: Sheet, previewed: Seen<Text>) -> Int {
  access.check_editor(tx.role)
  check_length(sheet)
  plan = planning.plan_for(db.parts, sheet)
  if fingerprint(db.parts, db.changes, sheet, plan) != previewed.value {
    message = "Nothing was saved, since the catalog has changed in a way that affects this sheet."
    fail calls.invalid(message).with_code(stale_preview)
  }

  if not plan.problems.is_empty() {
    fail calls.invalid("A sheet with a problem can't be published.")
  }

  enter(edit db.parts, edit db.changes, tx, plan.entries)
  notices.record_all(edit db, tx, plan.notices)
  plan.notices.size
}

// This differs once a part has been entered, changed or given a notice, even if that's then undone.
data Version { is_entered: Bool, notice_id: Int?, change_count: Int }

Version is Json

// A hash of the plan and of each part that the sheet names. Sending those back whole would make a
// sheet that could be previewed too large to publish.
fn fingerprint(parts: Parts, changes: Changes, sheet: Sheet, plan: Plan) -> Text {
  old_parts = sheet.rows.map(row => part_number(row.old_part))
  versions = (old_parts + sheet.rows.filter_map(planning.new_part)).map(number => Version {
    is_entered: parts.has(number),
    notice_id: parts.get(number)?.notice_id,
    change_count: changes.count_by(it => it.number, number),
  })

  codec.hex(sha256.sha256(plan.to_json() + json.encode(versions)))
}

fn enter(edit parts: Parts, edit changes: Changes, tx: Tx, entries: [Entry]) {
  for it in entries {
    set_part(edit parts, edit changes, tx, it.number, Part {
      description: it.description,
      pack_size: 1,
    })
  }
}

fn check_length(sheet: Sheet) {
  if sheet.rows.size > max_sheet_rows { fail calls.invalid(too_many_rows) }
}

fn descriptions(parts: Parts, plan: Plan) -> Map<Text, Text> {
  var found = Map.of(plan.entries, it => (copy it.number, Text(it.description)))
  replacements = plan.notices.flat_map(it => it.status.replacements().map(new => copy new.number))
  numbers = plan.notices.map(it => copy it.number) + plan.passed_over.map(it => copy it.number)
  for number in numbers + replacements {
    if not found.has(number) { found[number] = shown.description(parts, number) }
  }

  found
}

fn lookalikes(parts: Parts, plan: Plan) -> Map<Text, List<Text>> {
  Map.of(plan.entries, it => (copy it.number, shown.lookalikes(parts, it.number)))
}
