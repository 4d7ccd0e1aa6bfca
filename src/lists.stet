// A buyer's saved lists. A list keeps its old numbers, and its order is worked out from the catalog
// each time that it's shown.
import calls { Edit, Seen }
import fields
import server/backend { Tx, User }
import ../share/values { ListName, TypedLine, TypedNumber, max_lines, max_lists, part_number }
import ./access
import ./amounts { Amount }
import ./explaining { ShownOrder }
import ./news { Cards }
import ./ordering
import ./right_order { is_right_order }
import ./shown { ShownChange, ShownNotice }
import ./state { Changes, Line, Parts, PartsList, ReadMarks, State }
import ./tracing

// Whether "My lists" has a list's order. It's `skipped` if the lists before it took too much work.
pub type Tally = counted | too_many_steps | skipped

// `part_count` and `left_out_count` are only there if the order was `counted`. If it was `skipped`,
// the news may have been too.
pub data ListSummary {
  key id: Text,
  name: Text,
  line_count: Int,
  tally: Tally = :skipped,
  part_count: Int? = none,
  left_out_count: Int? = none,
  notice_count: Int? = none,
  change_count: Int? = none,
  changed_at: Moment,
  revision: Int,
}

pub ListSummary is fields.Fields

// `order` is none if there are too many steps to show, and otherwise has an item for each of
// `lines`.
pub data OpenList {
  id: Text,
  name: ListName,
  lines: List<Line>,
  order: ShownOrder?,
  notices: List<ShownNotice>,
  changes: List<ShownChange>,
  revision: Int,
}

fn asked(list: PartsList) -> List<Amount> {
  claim result.size == list.lines.size
  claim every i, line in list.lines {
    result[i].number == line.number and result[i].pieces == line.quantity
  }

  list.lines.map(line => Amount { number: line.number, pieces: line.quantity })
}

export query mine(user: User, db: State) -> List<ListSummary> {
  claim if succeeds {
    result.map(it => it.id) == access.own_list_ids(db, user.id) and every it in result {
      if open(user, db, it.id) returns opened { sums_up(it, opened) }
    }
  }

  claim if succeeds {
    own_lists(db, user.id) returns lists and gives_counts(db.parts, lists, result)
  }

  summaries_in_turn(db, user.id)
}

// This holds one list at a time, since each may keep the ids of very many notices.
fn summaries_in_turn(db: State, user_id: Text) -> List<ListSummary> {
  claim own_lists(db, user_id) returns lists
    and identical(result, summaries(db.parts, db.changes, lists))

  var work = Work {}, rows = List<ListSummary>()
  for done, id in access.own_list_ids(db, user_id) {
    invariant if own_lists(db, user_id) returns lists {
      identical(rows, summaries.given(db.parts, db.changes, lists).after(done).rows)
        and identical(work, summaries.given(db.parts, db.changes, lists).after(done).work)
    }

    list = access.own_list(db, user_id, id) catch _ { panic("a list is kept under its owner's id") }
    rows.push(summary(db.parts, db.changes, id, list, edit work))
  }

  rows
}

// Each of their lists with its id, oldest first. Only the claims call this.
pub fn own_lists(db: State, user_id: Text) -> List<(Text, PartsList)> {
  claim if succeeds {
    result.map(it => it.0) == access.own_list_ids(db, user_id) and every it in result {
      access.own_list(db, user_id, it.0) returns saved and identical(it.1, saved)
    }
  }

  access.own_list_ids(db, user_id).map(id => (copy id, access.own_list(db, user_id, id)))
}

// A list's counts are only withheld once those before it have used up a bound. This spells out the
// bounds, so that a slip in the constants can't change them too.
spec fn gives_counts(parts: Parts, lists: [(Text, PartsList)], rows: [ListSummary]) -> Bool {
  rows.size == lists.size and every i in 0..rows.size {
    if parts_reached(parts, lists[..i]) < 2_000_000 {
      rows[i].notice_count is not none
        and rows[i].change_count is not none
        and (rows[i].tally is not :skipped
          or (i >= 10 and parts_named(parts, lists[..i]) >= 6_000_000))
    }
  }
}

spec fn parts_reached(parts: Parts, lists: [(Text, PartsList)]) -> Int {
  lists.sum(it => news.count_reached(parts, it.1.lines))
}

// A list that has too many steps counts as one at the limit.
spec fn parts_named(parts: Parts, lists: [(Text, PartsList)]) -> Int {
  lists.sum(it => named_in_order(parts, it.1) else 600_000)
}

// Only the claims call this. It isn't a spec function, so that they needn't show that it returns.
fn named_in_order(parts: Parts, list: PartsList) -> Size? {
  order = ordering.order_for(parts, asked(list)) catch _ { return none }
  order.named
}

// The figures on "My lists" are those that the buyer finds on opening the list.
spec fn sums_up(summary: ListSummary, opened: OpenList) -> Bool {
  summary.name == opened.name
    and summary.line_count == opened.lines.size
    and ((summary.notice_count == opened.notices.size
        and summary.change_count == opened.changes.size)
      or (summary.tally is :skipped
        and summary.notice_count is none
        and summary.change_count is none))
    and summary.revision == opened.revision
    and match summary.tally {
      :counted => opened.order is some(order)
        and summary.part_count == order.rows.size
        and summary.left_out_count == order.gaps.size + order.lines.count(it => it.is_too_large)
      :too_many_steps => opened.order is none
      :skipped => true
    }
    and (summary.tally is :counted
      or (summary.part_count is none and summary.left_out_count is none))
}

// "My lists" is where any list can be deleted, so it mustn't run out of time. It stops working out
// orders once their steps have named so many parts, and news once it has reached so many.
const max_named_in_all = 10 * tracing.max_named
const max_reached_in_all = 2_000_000

data Work { named: Int = 0, reached: Int = 0 }

// The plain version of `summaries_in_turn`, which only the claims call. The privacy proof can't
// follow a loop that reads the saved lists, so this is handed them all.
fn summaries(parts: Parts, changes: Changes, lists: [(Text, PartsList)]) -> List<ListSummary> {
  claim gives_counts(parts, lists, result)

  var work = Work {}, rows = List<ListSummary>()
  for done, (id, list) in lists {
    invariant gives_counts(parts, lists[..done], rows)
    invariant work.reached <= parts_reached(parts, lists[..done])
    invariant work.named <= min(parts_named(parts, lists[..done]), done * 600_000)

    rows.push(summary(parts, changes, id, list, edit work))
  }

  rows
}

fn summary(
  parts: Parts,
  changes: Changes,
  id: Text,
  list: PartsList,
  edit work: Work,
) -> ListSummary {
  claim work.named - (old work).named <= min(named_in_order(parts, list) else 600_000, 600_000)

  var row = ListSummary {
    id,
    name: list.name,
    line_count: list.lines.size,
    changed_at: list.changed_at,
    revision: list.revision,
  }

  if work.reached >= max_reached_in_all { return row }
  unread = news.unread(parts, changes, list)
  work.reached += unread.reached
  row.notice_count = unread.notices.size
  row.change_count = unread.changes.size

  if work.named >= max_named_in_all { return row }
  order = ordering.order_for(parts, asked(list)) catch _ {
    work.named += tracing.max_named
    return ListSummary { ..row, tally: :too_many_steps }
  }

  work.named += order.named
  ListSummary {
    ..row,
    tally: :counted,
    part_count: order.purchases.size,
    left_out_count: order.left_out.size + order.traces.count(it => it is none),
  }
}

export query open(user: User, db: State, id: Text) -> OpenList {
  claim succeeds == (db.lists.row((user.id, id))?.owner == user.id)
  claim if succeeds {
    access.own_list(db, user.id, id) returns saved
      and result.lines == saved.lines
      and (if result.order is some(order) { is_right_order(db.parts, asked(saved), order) })
      and news.are_news(
        db.parts,
        db.changes,
        saved,
        result.notices.map(it => it.id),
        result.changes.map(it => it.id),
      )
  }

  claim if succeeds {
    every it in result.changes {
      db.changes.row(it.id) is some(saved)
        and (it.number, it.was, it.became) == (saved.number, saved.was, saved.became)
    }
  }

  list = access.own_list(db, user.id, id)
  unread = news.unread(db.parts, db.changes, list)
  OpenList {
    id,
    name: list.name,
    lines: list.lines,
    order: explaining.explain(db.parts, db.notices, asked(list)),
    notices: unread.notices.map(
      it => shown.notice(db, it, db.notices.get(it) else panic("a notice is never removed"))
    ),
    changes: unread.changes.map(
      it => shown.change(db, it, db.changes.get(it) else panic("a change is never removed"))
    ),
    revision: list.revision,
  }
}

export mutation mark_read(edit db: State, edit tx: Tx, id: Text, cards: Cards) {
  claim if succeeds {
    access.own_list(old db, (old tx).user_id, id) returns before
      and access.own_list(db, (old tx).user_id, id) returns after
      and news.clears_just(before, after, cards, db.notices.size(), db.changes.size())
  }

  var list = access.own_list(db, tx.user_id, id)
  news.mark_read(db.notices, db.changes, edit list, cards)
  access.put_own_list(edit db, tx, id, list)
}

// Returns the new list's id.
export mutation create(
  edit db: State,
  edit tx: Tx,
  name: ListName,
  lines: List<TypedLine>,
) -> Text {
  if access.own_list_ids(db, tx.user_id).size >= max_lists {
    fail calls.invalid("You can keep up to {max_lists} lists. Delete one to make room.")
  }

  var list = PartsList {
    name,
    notice_marks: ReadMarks { news_after: db.notices.size() },
    change_marks: ReadMarks { news_after: db.changes.size() },
    changed_at: tx.now,
  }

  append(edit list, lines)
  id = tx.new_id()
  save(edit db, tx, id, list)
  id
}

export mutation rename(edit db: State, edit tx: Tx, id: Text, name: Edit<ListName>) -> ListName {
  var list = access.own_list(db, tx.user_id, id)
  list.name = name.over(list.name)
  save(edit db, tx, id, list)
  list.name
}

export mutation delete(edit db: State, edit tx: Tx, id: Text, revision: Seen<Int>) {
  revision.check_unchanged(access.own_list(db, tx.user_id, id).revision)
  access.remove_own_list(edit db, tx, id)
}

export mutation add_lines(edit db: State, edit tx: Tx, id: Text, lines: List<TypedLine>) {
  var list = access.own_list(db, tx.user_id, id)
  append(edit list, lines)
  save(edit db, tx, id, list)
}

export mutation change_line(
  edit db: State,
  edit tx: Tx,
  id: Text,
  line_id: Int,
  change: Edit<TypedLine>,
) -> TypedLine {
  var list = access.own_list(db, tx.user_id, id)
  at = position_of(list, line_id)
  typed =
    change.over(TypedLine { number: list.lines[at].number, quantity: list.lines[at].quantity })
  number = part_number(typed.number)
  list.lines[at] = Line { id: line_id, number, quantity: typed.quantity }
  save(edit db, tx, id, list)
  TypedLine { number, quantity: typed.quantity }
}

// Corrects a number on every line that has it.
export mutation correct(edit db: State, edit tx: Tx, id: Text, wrong: Text, right: TypedNumber) {
  var list = access.own_list(db, tx.user_id, id)
  number = part_number(right)
  for edit line in list.lines {
    if line.number == wrong { line.number = number }
  }

  save(edit db, tx, id, list)
}

export mutation remove_line(edit db: State, edit tx: Tx, id: Text, line: Seen<Line>) {
  var list = access.own_list(db, tx.user_id, id)
  at = position_of(list, line.value.id)
  line.check_unchanged(list.lines[at])
  _ = list.lines.remove(at)
  save(edit db, tx, id, list)
}

fn position_of(list: PartsList, line_id: Int) -> Int {
  list.lines.find_where(line => line.id == line_id)
    else fail calls.not_found("That line has been removed from the list.")
}

fn append(edit list: PartsList, lines: [TypedLine]) {
  claim succeeds == ((old list).lines.size + lines.size <= 1_000)

  total = list.lines.size + lines.size
  if total > max_lines {
    fail calls.invalid(
      "A list can have {max_lines.with_commas()} lines, and this one would have {total.with_commas()}."
    )
  }

  for line in lines {
    list.last_line_id += 1
    list.lines.push(Line {
      id: list.last_line_id,
      number: part_number(line.number),
      quantity: line.quantity,
    })
  }
}

fn save(edit db: State, tx: Tx, id: Text, list: PartsList) {
  access.put_own_list(edit db, tx, id, PartsList {
    ..list,
    revision: list.revision + 1,
    changed_at: tx.now,
  })
}
