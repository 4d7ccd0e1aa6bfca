// Rows as earlier releases saved them. They're converted as they're read, so only this file knows
// their shapes. Keep it while any data or backup may have them.
import server/store
import ../share/values { ListName }
import ./news { is_unread }
import ./state { Line, PartsList, ReadMarks }

pub data PartsListV1 {
  name: ListName,
  lines: List<Line> = [],
  last_line_id: Int = 0,
  last_read_notice: Int = 0,
  last_read_change: Int = 0,
  unread_notices: Set<Int> = Set(),
  unread_changes: Set<Int> = Set(),
  read_notices: Set<Int> = Set(),
  read_changes: Set<Int> = Set(),
  revision: Int = 0,
  changed_at: Moment,
}

pub PartsListV1 is store.Row

pub fn upgrade_list(take list: PartsListV1) -> PartsList {
  // It's the same list, and just the same notices and changes are unread.
  spec was = old list
  claim (result.name, result.lines, result.last_line_id, result.revision, result.changed_at)
    == (was.name, was.lines, was.last_line_id, was.revision, was.changed_at)
  claim every id: Int {
    is_unread(result.notice_marks, id)
        == ((id > was.last_read_notice and not was.read_notices.has(id))
          or was.unread_notices.has(id))
      and is_unread(result.change_marks, id)
        == ((id > was.last_read_change and not was.read_changes.has(id))
          or was.unread_changes.has(id))
  }

  PartsList {
    name: list.name,
    lines: list.lines,
    last_line_id: list.last_line_id,
    notice_marks: ReadMarks {
      news_after: list.last_read_notice,
      read: list.read_notices,
      legacy_unread: list.unread_notices,
    },
    change_marks: ReadMarks {
      news_after: list.last_read_change,
      read: list.read_changes,
      legacy_unread: list.unread_changes,
    },
    revision: list.revision,
    changed_at: list.changed_at,
  }
}
