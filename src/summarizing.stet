// Works out the row that "My lists" has for each list, within bounds on its work.
import fields
import ./access
import ./lists { asked }
import ./news
import ./ordering
import ./right_summaries { named_in_order, own_lists, summaries }
import ./state { Changes, Parts, PartsList, State }
import ./tracing

// Whether "My lists" has a list's order. It's `skipped` if the lists before it took too much work.
pub type Tally = counted | too_many_steps | skipped

// `part_count` and `left_out_count` are only there if the order was `counted`. If it was `skipped`,
// the news may have been too.
pub data ListSummary {
  key id: Text,
  name: Text,
  line_count: Int,
  tally: Tally = :skipped,
  part_count: Int? = none,
  left_out_count: Int? = none,
  notice_count: Int? = none,
  change_count: Int? = none,
  changed_at: Moment,
  revision: Int,
}

pub ListSummary is fields.Fields

// "My lists" is where any list can be deleted, so it mustn't run out of time. It stops working out
// orders once their steps have named so many parts, and news once it has reached so many.
const max_named_in_all = 10 * tracing.max_named
const max_reached_in_all = 2_000_000

pub data Work { named: Int = 0, reached: Int = 0 }

// This holds one list at a time, since each may keep the ids of very many notices.
pub fn summaries_in_turn(db: State, user_id: Text) -> List<ListSummary> {
  claim own_lists(db, user_id) returns lists
    and identical(result, summaries(db.parts, db.changes, lists))

  var work = Work {}, rows = List<ListSummary>()
  for done, id in access.own_list_ids(db, user_id) {
    invariant if own_lists(db, user_id) returns lists {
      identical(rows, summaries.given(db.parts, db.changes, lists).after(done).rows)
        and identical(work, summaries.given(db.parts, db.changes, lists).after(done).work)
    }

    list = access.own_list(db, user_id, id) catch _ { panic("a list is kept under its owner's id") }
    rows.push(summary(db.parts, db.changes, id, list, edit work))
  }

  rows
}

pub fn summary(
  parts: Parts,
  changes: Changes,
  id: Text,
  list: PartsList,
  edit work: Work,
) -> ListSummary {
  claim work.named - (old work).named <= min(named_in_order(parts, list) else 600_000, 600_000)

  var row = ListSummary {
    id,
    name: list.name,
    line_count: list.lines.size,
    changed_at: list.changed_at,
    revision: list.revision,
  }

  if work.reached >= max_reached_in_all { return row }
  unread = news.unread(parts, changes, list)
  work.reached += unread.reached
  row.notice_count = unread.notices.size
  row.change_count = unread.changes.size

  if work.named >= max_named_in_all { return row }
  order = ordering.order_for(parts, asked(list)) catch _ {
    work.named += tracing.max_named
    return ListSummary { ..row, tally: :too_many_steps }
  }

  work.named += order.named
  ListSummary {
    ..row,
    tally: :counted,
    part_count: order.purchases.size,
    left_out_count: order.left_out.size + order.traces.count(it => it is none),
  }
}
