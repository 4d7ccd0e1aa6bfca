// A buyer's saved lists. A list keeps its old numbers, and its order is worked out from the catalog
// each time that it's shown.
import calls { Edit, Seen }
import server/backend { Tx, User }
import ../share/values { ListName, TypedLine, TypedNumber, max_lines, max_lists, part_number }
import ./access
import ./amounts { Amount }
import ./explaining { ShownOrder }
import ./news { Cards }
import ./right_order { is_right_order }
import ./right_summaries { gives_counts, own_lists, sums_up }
import ./shown { ShownChange, ShownNotice }
import ./state { Line, PartsList, ReadMarks, State }
import ./summarizing { ListSummary }

// `order` is none if there are too many steps to show, and otherwise has an item for each of
// `lines`.
pub data OpenList {
  id: Text,
  name: ListName,
  lines: List<Line>,
  order: ShownOrder?,
  notices: List<ShownNotice>,
  changes: List<ShownChange>,
  revision: Int,
}

pub fn asked(list: PartsList) -> List<Amount> {
  claim result.size == list.lines.size
  claim every i, line in list.lines {
    result[i].number == line.number and result[i].pieces == line.quantity
  }

  list.lines.map(line => Amount { number: line.number, pieces: line.quantity })
}

export query open(user: User, db: State, id: Text) -> OpenList {
  claim succeeds == (db.lists.row((user.id, id))?.owner == user.id)
  claim if succeeds {
    access.own_list(db, user.id, id) returns saved
      and result.lines == saved.lines
      and (if result.order is some(order) { is_right_order(db.parts, asked(saved), order) })
      and news.are_news(
        db.parts,
        db.changes,
        saved,
        result.notices.map(it => it.id),
        result.changes.map(it => it.id),
      )
  }

  claim if succeeds {
    every it in result.changes {
      db.changes.row(it.id) is some(saved)
        and (it.number, it.was, it.became) == (saved.number, saved.was, saved.became)
    }
  }

  list = access.own_list(db, user.id, id)
  unread = news.unread(db.parts, db.changes, list)
  OpenList {
    id,
    name: list.name,
    lines: list.lines,
    order: explaining.explain(db.parts, db.notices, asked(list)),
    notices: unread.notices.map(
      it => shown.notice(db, it, db.notices.get(it) else panic("a notice is never removed"))
    ),
    changes: unread.changes.map(
      it => shown.change(db, it, db.changes.get(it) else panic("a change is never removed"))
    ),
    revision: list.revision,
  }
}

// "My lists", oldest first.
export query mine(user: User, db: State) -> List<ListSummary> {
  claim if succeeds {
    result.map(it => it.id) == access.own_list_ids(db, user.id) and every it in result {
      if open(user, db, it.id) returns opened { sums_up(it, opened) }
    }
  }

  claim if succeeds {
    own_lists(db, user.id) returns lists and gives_counts(db.parts, lists, result)
  }

  summarizing.summaries_in_turn(db, user.id)
}

export mutation mark_read(edit db: State, edit tx: Tx, id: Text, cards: Cards) {
  claim if succeeds {
    access.own_list(old db, (old tx).user_id, id) returns before
      and access.own_list(db, (old tx).user_id, id) returns after
      and news.clears_just(before, after, cards, db.notices.size(), db.changes.size())
  }

  var list = access.own_list(db, tx.user_id, id)
  news.mark_read(db.notices, db.changes, edit list, cards)
  access.put_own_list(edit db, tx, id, list)
}

// Returns the new list's id.
export mutation create(
  edit db: State,
  edit tx: Tx,
  name: ListName,
  lines: List<TypedLine>,
) -> Text {
  if access.own_list_ids(db, tx.user_id).size >= max_lists {
    fail calls.invalid("You can keep up to {max_lists} lists. Delete one to make room.")
  }

  var list = PartsList {
    name,
    notice_marks: ReadMarks { news_after: db.notices.size() },
    change_marks: ReadMarks { news_after: db.changes.size() },
    changed_at: tx.now,
  }

  append(edit list, lines)
  id = tx.new_id()
  save(edit db, tx, id, list)
  id
}

export mutation rename(edit db: State, edit tx: Tx, id: Text, name: Edit<ListName>) -> ListName {
  var list = access.own_list(db, tx.user_id, id)
  list.name = name.over(list.name)
  save(edit db, tx, id, list)
  list.name
}

export mutation delete(edit db: State, edit tx: Tx, id: Text, revision: Seen<Int>) {
  revision.check_unchanged(access.own_list(db, tx.user_id, id).revision)
  access.remove_own_list(edit db, tx, id)
}

export mutation add_lines(edit db: State, edit tx: Tx, id: Text, lines: List<TypedLine>) {
  var list = access.own_list(db, tx.user_id, id)
  append(edit list, lines)
  save(edit db, tx, id, list)
}

export mutation change_line(
  edit db: State,
  edit tx: Tx,
  id: Text,
  line_id: Int,
  change: Edit<TypedLine>,
) -> TypedLine {
  var list = access.own_list(db, tx.user_id, id)
  at = position_of(list, line_id)
  typed =
    change.over(TypedLine { number: list.lines[at].number, quantity: list.lines[at].quantity })
  number = part_number(typed.number)
  list.lines[at] = Line { id: line_id, number, quantity: typed.quantity }
  save(edit db, tx, id, list)
  TypedLine { number, quantity: typed.quantity }
}

// Corrects a number on every line that has it.
export mutation correct(edit db: State, edit tx: Tx, id: Text, wrong: Text, right: TypedNumber) {
  var list = access.own_list(db, tx.user_id, id)
  number = part_number(right)
  for edit line in list.lines {
    if line.number == wrong { line.number = number }
  }

  save(edit db, tx, id, list)
}

export mutation remove_line(edit db: State, edit tx: Tx, id: Text, line: Seen<Line>) {
  var list = access.own_list(db, tx.user_id, id)
  at = position_of(list, line.value.id)
  line.check_unchanged(list.lines[at])
  _ = list.lines.remove(at)
  save(edit db, tx, id, list)
}

fn position_of(list: PartsList, line_id: Int) -> Int {
  list.lines.find_where(line => line.id == line_id)
    else fail calls.not_found("That line has been removed from the list.")
}

fn append(edit list: PartsList, lines: [TypedLine]) {
  claim succeeds == ((old list).lines.size + lines.size <= 1_000)

  total = list.lines.size + lines.size
  if total > max_lines {
    fail calls.invalid(
      "A list can have {max_lines.with_commas()} lines, and this one would have {total.with_commas()}."
    )
  }

  for line in lines {
    list.last_line_id += 1
    list.lines.push(Line {
      id: list.last_line_id,
      number: part_number(line.number),
      quantity: line.quantity,
    })
  }
}

fn save(edit db: State, tx: Tx, id: Text, list: PartsList) {
  access.put_own_list(edit db, tx, id, PartsList {
    ..list,
    revision: list.revision + 1,
    changed_at: tx.now,
  })
}
