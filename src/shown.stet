// Parts, notices and changes as the page shows them, with names and descriptions filled in.
import ../share/values { without_punctuation }
import ./account
import ./state { Change, Details, Notice, Parts, State, Status }

pub table Standing | label: Str {
  current          | "Current"
  replaced         | "Replaced"
  discontinued     | "Discontinued"
  unknown          | "Not in the catalog"
}

pub table Standing.of(status: Status?) -> Standing {
  some(:current)      => :current
  some(:replaced(_))  => :replaced
  some(:discontinued) => :discontinued
  none                => :unknown
}

pub data ShownAmount { key number: Text, pieces: Int, standing: Standing }

pub fn amount(parts: Parts, number: Text, pieces: Int) -> ShownAmount {
  ShownAmount { number, pieces, standing: Standing.of(parts.get(number)?.status) }
}

// It's empty if the part isn't in the catalog.
pub fn description(parts: Parts, number: Text) -> Text { parts.get(number)?.description else "" }

// A few of the catalog's numbers that differ only in punctuation from one that isn't there.
pub fn lookalikes(parts: Parts, number: Text) -> List<Text> {
  if parts.has(number) { return [] }
  parts.all_with_key(it => it.unpunctuated, without_punctuation(number)).limit(3).keys()
}

// `is_in_force` is false once a newer notice for the same part has been published.
pub data ShownNotice {
  key id: Int,
  number: Text,
  description: Text,
  standing: Standing,
  replacements: List<ShownAmount>,
  reason: Text,
  editor: Text,
  at: Moment,
  is_in_force: Bool,
}

pub fn notice(db: State, id: Int, saved: Notice) -> ShownNotice {
  part = db.parts.get(saved.number) else panic("a notice's part is in the catalog")
  ShownNotice {
    id,
    number: saved.number,
    description: part.description,
    standing: Standing.of(saved.status),
    replacements: saved.status.replacements().map(it => amount(db.parts, it.number, it.quantity)),
    reason: saved.reason,
    editor: account.name_of(db, saved.editor_id),
    at: saved.at,
    is_in_force: part.notice_id == id,
  }
}

// `was` or `became` is none where the number isn't in the catalog.
pub data ShownChange {
  key id: Int,
  number: Text,
  is_in_catalog: Bool,
  was: Details?,
  became: Details?,
  editor: Text,
  at: Moment,
}

pub fn change(db: State, id: Int, saved: Change) -> ShownChange {
  Change { number, was, became, editor_id, at } = saved
  (is_in_catalog, editor) = (db.parts.has(number), account.name_of(db, editor_id))
  ShownChange { id, number, is_in_catalog, was, became, editor, at }
}
