// A maker's sheet of replacements, which an editor previews and then publishes.
import calls { Seen }
import codec
import json { Json }
import sha256
import server/backend { Tx, User }
import ../share/values { max_sheet_rows, part_number, stale_preview, too_many_rows }
import ./access
import ./changes { are_recorded, has_grown, set_part }
import ./loops
import ./notices
import ./planning { Entry, Plan, Sheet }
import ./shown { ShownNotice }
import ./state { Changes, Part, Parts, State }

// `descriptions` has each part that the plan names, and `overruled` each notice that it overrules.
// `lookalikes` has, for each part to enter, a few numbers that differ from it only in punctuation.
pub data Preview {
  plan: Plan,
  fingerprint: Text,
  descriptions: Map<Text, Text>,
  overruled: Map<Int, ShownNotice>,
  lookalikes: Map<Text, List<Text>>,
}

export query preview(user: User, db: State, sheet: Sheet) -> Preview {
  claim if succeeds {
    access.may_edit_catalog(user.role)
      and identical(result.plan, planning.plan_for(db.parts, sheet))
      and result.fingerprint == fingerprint(db.parts, db.changes, sheet, result.plan)
  }

  access.check_editor(user.role)
  check_length(sheet)
  plan = planning.plan_for(db.parts, sheet)
  overruled = plan.notices
    .filter_map(it => it.overrules)
    .map(id => shown.notice(db, id, db.notices.get(id) else panic("a notice is never removed")))

  Preview {
    fingerprint: fingerprint(db.parts, db.changes, sheet, plan),
    descriptions: descriptions(db.parts, plan),
    overruled: Map.of(overruled, it => (it.id, copy it)),
    lookalikes: lookalikes(db.parts, plan),
    plan,
  }
}

// `previewed` is the fingerprint of the preview that the editor saw. Returns how many notices it
// made.
export mutation publish(edit db: State, edit tx: Tx, sheet: Sheet, previewed: Seen<Text>) -> Int {
  // It does what a preview would show now, and only if that has the fingerprint of the editor's.
  claim if succeeds {
    due = planning.plan_for(old db.parts, sheet)
    due.problems.is_empty()
      and fingerprint(old db.parts, old db.changes, sheet, due) == previewed.value
      and carries_out(old db, db, old tx, due)
  }

  // It never changes the details of a part that's there, or brings one back.
  claim every number: Text {
    if succeeds and (old db.parts).row(number) is some(was) {
      db.parts.row(number) is some(now)
        and now.details() == was.details()
        and (now.status is not :current or was.status is :current)
    }
  }

  access.check_editor(tx.role)
  check_length(sheet)
  plan = planning.plan_for(db.parts, sheet)
  if fingerprint(db.parts, db.changes, sheet, plan) != previewed.value {
    message = "Nothing was saved, since the catalog has changed in a way that affects this sheet."
    fail calls.invalid(message).with_code(stale_preview)
  }

  if not plan.problems.is_empty() {
    fail calls.invalid("A sheet with a problem can't be published.")
  }

  enter(edit db.parts, edit db.changes, tx, plan.entries)
  notices.record_all(edit db.parts, edit db.notices, tx, plan.notices)
  plan.notices.size
}

// The plan's parts have been entered and its notices published, and no other part has changed.
spec fn carries_out(before: State, after: State, tx: Tx, plan: Plan) -> Bool {
  notices.are_added(before.notices, after.notices, tx, plan.notices)
    and are_entered(after.parts, plan.entries)
    and (every it in plan.notices { after.parts.row(it.number)?.status == it.status })
    and every number: Text {
      plan.notices.any(it => it.number == number)
        or plan.entries.any(it => it.number == number)
        or identical(after.parts.row(number), before.parts.row(number))
    }
}

spec fn are_entered(parts: Parts, entries: [Entry]) -> Bool {
  every it in entries {
    parts.row(it.number) is some(part)
      and part.description == it.description
      and part.pack_size == 1
  }
}

// This differs once a part has been entered, changed or given a notice, even if that's then undone.
data Version { is_entered: Bool, notice_id: Int?, change_count: Int }

Version is Json

// A hash of the plan and of each part that the sheet names. Sending those back whole would make a
// sheet that could be previewed too large to publish.
fn fingerprint(parts: Parts, changes: Changes, sheet: Sheet, plan: Plan) -> Text {
  old_parts = sheet.rows.map(row => part_number(row.old_part))
  versions = (old_parts + sheet.rows.filter_map(planning.new_part)).map(number => Version {
    is_entered: parts.has(number),
    notice_id: parts.get(number)?.notice_id,
    change_count: changes.count_by(it => it.number, number),
  })

  codec.hex(sha256.sha256(plan.to_json() + json.encode(versions)))
}

fn enter(edit parts: Parts, edit changes: Changes, tx: Tx, entries: [Entry]) {
  proved require entries.all_distinct(it => it.number)
    and entries.all(it => parts.row(it.number) is none)
  claim are_entered(parts, entries) and only_adds(old parts, parts, entries)
  claim are_recorded(old parts, old changes, parts, changes, tx) and has_grown(old changes, changes)
  claim if loops.has_no_loop(old parts) { loops.has_no_loop(parts) }

  for done, it in entries {
    invariant are_entered(parts, entries[..done]) and only_adds(old parts, parts, entries[..done])
    invariant are_recorded(old parts, old changes, parts, changes, tx)
    invariant has_grown(old changes, changes)

    set_part(edit parts, edit changes, tx, it.number, Part {
      description: it.description,
      pack_size: 1,
    })
  }
}

spec fn only_adds(before: Parts, after: Parts, entries: [Entry]) -> Bool {
  every number: Text {
    if entries.any(it => it.number == number) {
      after.row(number)?.status is some(:current)
    } else {
      identical(after.row(number), before.row(number))
    }
  }
}

fn check_length(sheet: Sheet) {
  if sheet.rows.size > max_sheet_rows { fail calls.invalid(too_many_rows) }
}

fn descriptions(parts: Parts, plan: Plan) -> Map<Text, Text> {
  var found = Map.of(plan.entries, it => (copy it.number, Text(it.description)))
  replacements = plan.notices.flat_map(it => it.status.replacements().map(new => copy new.number))
  numbers = plan.notices.map(it => copy it.number) + plan.passed_over.map(it => copy it.number)
  for number in numbers + replacements {
    if not found.has(number) { found[number] = shown.description(parts, number) }
  }

  found
}

fn lookalikes(parts: Parts, plan: Plan) -> Map<Text, List<Text>> {
  Map.of(plan.entries, it => (copy it.number, shown.lookalikes(parts, it.number)))
}
