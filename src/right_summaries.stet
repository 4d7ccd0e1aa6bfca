// What it means for "My lists" to be right. Only claims call this code, and none of it runs.
import ./access
import ./lists { OpenList, asked }
import ./news
import ./ordering
import ./state { Changes, Parts, PartsList, State }
import ./summarizing { ListSummary, Work, summary }

// The figures on "My lists" are those that the buyer finds on opening the list.
pub spec fn sums_up(row: ListSummary, opened: OpenList) -> Bool {
  row.name == opened.name
    and row.line_count == opened.lines.size
    and ((row.notice_count == opened.notices.size and row.change_count == opened.changes.size)
      or (row.tally is :skipped and row.notice_count is none and row.change_count is none))
    and row.revision == opened.revision
    and match row.tally {
      :counted => opened.order is some(order)
        and row.part_count == order.rows.size
        and row.left_out_count == order.gaps.size + order.lines.count(it => it.is_too_large)
      :too_many_steps => opened.order is none
      :skipped => true
    }
    and (row.tally is :counted or (row.part_count is none and row.left_out_count is none))
}

// A list's counts are only withheld once those before it have used up a bound. This spells out the
// bounds, so that a slip in the constants can't change them too.
pub spec fn gives_counts(parts: Parts, lists: [(Text, PartsList)], rows: [ListSummary]) -> Bool {
  rows.size == lists.size and every i in 0..rows.size {
    if parts_reached(parts, lists[..i]) < 2_000_000 {
      rows[i].notice_count is not none
        and rows[i].change_count is not none
        and (rows[i].tally is not :skipped
          or (i >= 10 and parts_named(parts, lists[..i]) >= 6_000_000))
    }
  }
}

spec fn parts_reached(parts: Parts, lists: [(Text, PartsList)]) -> Int {
  lists.sum(it => news.count_reached(parts, it.1.lines))
}

// A list that has too many steps counts as one at the limit.
spec fn parts_named(parts: Parts, lists: [(Text, PartsList)]) -> Int {
  lists.sum(it => named_in_order(parts, it.1) else 600_000)
}

// This isn't a spec function, so that the claims needn't show that it returns.
pub fn named_in_order(parts: Parts, list: PartsList) -> Size? {
  order = ordering.order_for(parts, asked(list)) catch _ { return none }
  order.named
}

// Each of their lists with its id, oldest first.
pub fn own_lists(db: State, user_id: Text) -> List<(Text, PartsList)> {
  claim if succeeds {
    result.map(it => it.0) == access.own_list_ids(db, user_id) and every it in result {
      access.own_list(db, user_id, it.0) returns saved and identical(it.1, saved)
    }
  }

  access.own_list_ids(db, user_id).map(id => (copy id, access.own_list(db, user_id, id)))
}

// The plain version of `summarizing.summaries_in_turn`. The privacy proof can't follow a loop that
// reads the saved lists, so this is handed them all.
pub fn summaries(parts: Parts, changes: Changes, lists: [(Text, PartsList)]) -> List<ListSummary> {
  claim gives_counts(parts, lists, result)

  var work = Work {}, rows = List<ListSummary>()
  for done, (id, list) in lists {
    invariant gives_counts(parts, lists[..done], rows)
    invariant work.reached <= parts_reached(parts, lists[..done])
    invariant work.named <= min(parts_named(parts, lists[..done]), done * 600_000)

    rows.push(summary(parts, changes, id, list, edit work))
  }

  rows
}
