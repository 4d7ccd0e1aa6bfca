// The notices by which editors replace a part, discontinue it or bring it back.
import calls { Seen }
import server/backend { Tx, User }
import ../share/values { Reason, TypedReplacement, max_replacements, part_number }
import ./access
import ./changes
import ./loops
import ./planning { Draft }
import ./roles { Role }
import ./shown { ShownNotice }
import ./state { Notice, Notices, Parts, Replacement, Replacements, State, Status }

const page_size = 20

pub data NoticePage { notices: List<ShownNotice>, page: Size, page_count: Size }

// Pages count from 1. If there's no such page, this gives the nearest.
export query newest(_: User, db: State, page: Int) -> NoticePage {
  page_count = max(1, db.notices.size().ceil_div(page_size))
  nearest = page.clamp(1, page_count)
  newest_id = db.notices.size() - (nearest - 1) * page_size
  saved = db.notices.all().through(newest_id).reversed().limit(page_size).to_list()
  notices = saved.map(((id, notice)) => shown.notice(db, id, notice))
  NoticePage { notices, page: nearest, page_count }
}

pub type Verdict = replaced | discontinued | current

// What an editor fills in. `replacements` only counts if the part is `:replaced`.
pub data NewNotice { verdict: Verdict, replacements: List<TypedReplacement>, reason: Reason }

// `latest_notice` is the part's as the editor saw it, so they can't overrule one they haven't read.
export mutation publish(
  edit db: State,
  edit tx: Tx,
  number: Text,
  latest_notice: Seen<Int?>,
  notice: NewNotice,
) -> Int {
  // It never overrules a notice that the editor hasn't seen, and never refuses a good one.
  spec part = (old db.parts).row(number)
  spec may_publish =
    (old tx).role >= Role.editor.rank() and part is some(it) and it.notice_id == latest_notice.value
  claim if succeeds { may_publish }
  claim if may_publish and is_good(old db.parts, number, notice) { succeeds }

  access.check_editor(tx.role)
  latest_notice.check_unchanged(
    access.part(db, number).notice_id,
    message: "Another notice for {number} has just been published. Read it before you publish yours.",
  )
  status: Status = match notice.verdict {
    :replaced => :replaced(checked_replacements(db, number, notice.replacements))
    :discontinued => :discontinued
    :current => :current
  }

  record(edit db, tx, number, status, notice.reason)
}

spec fn is_good(parts: Parts, number: Text, notice: NewNotice) -> Bool {
  match notice.verdict {
    :replaced => are_other_parts(parts, number, notice.replacements)
      and every it in notice.replacements {
        not loops.leads_to(parts, part_number(it.number), number)
      }
    :discontinued => true
    :current => parts.row(number)?.status is not some(:current)
  }
}

// From 1 to 20 of the catalog's other parts, with none listed twice.
spec fn are_other_parts(parts: Parts, old_number: Str, typed: [TypedReplacement]) -> Bool {
  1 <= typed.size <= 20 and every i in 0..typed.size {
    part_number(typed[i].number) != old_number
      and parts.row(part_number(typed[i].number)) is not none
      and every j in 0..i { part_number(typed[j].number) != part_number(typed[i].number) }
  }
}

fn checked_replacements(db: State, old_number: Str, typed: [TypedReplacement]) -> Replacements {
  claim succeeds == are_other_parts(db.parts, old_number, typed)
  claim if succeeds {
    result.size == typed.size and every i in 0..typed.size {
      result[i].number == part_number(typed[i].number) and result[i].quantity == typed[i].quantity
    }
  }

  if not (1 <= typed.size <= max_replacements) {
    fail calls.invalid("Name from 1 to {max_replacements} parts that replace it.")
  }

  var replacements = List<Replacement>()
  for i, it in typed {
    (number, field) = (part_number(it.number), "replacements[{i}].number")
    if number == old_number {
      fail calls.invalid("A part can't replace itself.", field: field)
    }

    if not db.parts.has(number) {
      fail calls.invalid("{number} isn't in the catalog. Enter it as a part first.", field: field)
    }

    if replacements.any(other => other.number == number) {
      fail calls.invalid("{number} is listed twice. Raise its quantity instead.", field: field)
    }

    replacements.push(Replacement { number, quantity: it.quantity })
  }

  replacements
}

spec fn has_fault(parts: Parts, number: Text, status: Status) -> Bool {
  parts.row(number) is none
    or (status is :current and parts.row(number)?.status is some(:current))
    or status.replacements().any(it => loops.leads_to(parts, it.number, number))
}

// Saves a notice and gives its part that status. Changes happen one at a time, so of two notices
// that would make a loop together, the second always finds it.
pub fn record(edit db: State, tx: Tx, number: Text, status: Status, reason: Reason) -> Int {
  claim if succeeds and loops.has_no_loop(old db.parts) { loops.has_no_loop(db.parts) }
  claim if fails { has_fault(old db.parts, number, status) }
  claim if succeeds { db.parts.row(number)?.status == status }
  claim changes.keeps_details(old db, db)

  spec parts_before = db.parts
  if access.part(db, number).status is :current and status is :current {
    fail calls.invalid("{number} is already a current part.")
  }

  id = save(edit db.parts, edit db.notices, tx, number, status, reason)
  if loops.loop_through(db.parts, number) is some(chain) {
    proof loops.loop_led_back(parts_before, db.parts, number, status, chain)
    fail calls.invalid(loops.refusal(chain))
  }

  proof loops.new_loop_has_changed_parts(parts_before, db.parts, [number])
  id
}

// The same for a sheet's notices. Loops are only looked for after the last, since a later notice
// may undo one.
pub fn record_all(edit parts: Parts, edit notices: Notices, tx: Tx, drafts: [Draft]) {
  proved require drafts.all_distinct(it => it.number)
  claim if succeeds and loops.has_no_loop(old parts) { loops.has_no_loop(parts) }
  claim if succeeds { are_added(old notices, notices, tx, drafts) }
  claim if succeeds { are_in_force(old parts, parts, drafts) }
  claim changes.has_same_details(old parts, parts)

  for done, it in drafts {
    invariant are_added(old notices, notices, tx, drafts[..done])
    invariant are_in_force(old parts, parts, drafts[..done])
    invariant changes.has_same_details(old parts, parts)

    _ = save(edit parts, edit notices, tx, it.number, it.status, it.reason)
  }

  numbers = drafts.map(it => copy it.number)
  if loops.loops_from(parts, numbers).first() is some(chain) {
    fail calls.invalid(loops.refusal(chain))
  }

  proof loops.new_loop_has_changed_parts(old parts, parts, numbers)
}

// Just these notices have been added, in this order, at one moment and in the editor's name.
pub spec fn are_added(before: Notices, after: Notices, tx: Tx, drafts: [Draft]) -> Bool {
  after.size() == before.size() + drafts.size and every i, it in drafts {
    after.row(before.size() + i + 1) == Notice {
      number: it.number,
      status: it.status,
      reason: it.reason,
      editor_id: tx.user_id,
      at: tx.now,
    }
  }
}

// Each of their parts has its new status, and no other part has changed.
spec fn are_in_force(before: Parts, after: Parts, drafts: [Draft]) -> Bool {
  drafts.all(it => after.row(it.number)?.status == it.status) and every number: Text {
    drafts.any(it => it.number == number) or identical(after.row(number), before.row(number))
  }
}

fn save(
  edit parts: Parts,
  edit notices: Notices,
  tx: Tx,
  number: Text,
  status: Status,
  reason: Reason,
) -> Int {
  var part = parts.get(number) else panic("a notice's part is in the catalog")
  id = notices.size() + 1
  notices.insert(id, Notice { number, status, reason, editor_id: tx.user_id, at: tx.now })
  part.status = status
  part.notice_id = id
  parts.put(number, part)
  id
}
