// The catalog's parts, which everyone reads and editors enter.
import calls { Edit, Seen }
import fields
import text_search
import unicode
import extra/data_table { Query, ServerPage }
import server/backend { Tx, User }
import ../share/values { NewPart, part_number, without_punctuation }
import ./access
import ./changes { are_recorded, has_grown, set_part }
import ./loops
import ./shown { ShownNotice, Standing }
import ./state { Changes, Details, Part, Parts, State }

pub data PartRow {
  key number: Text,
  description: Text,
  pack_size: Int,
  standing: Standing,
  replaced_by: List<Text>,
}

pub PartRow is fields.Fields

// What a part's page shows. `notices` are the part's own, newest first, and `replaces` has those in
// force that lead to it.
pub data OpenPart {
  number: Text,
  details: Details,
  standing: Standing,
  notices: List<ShownNotice>,
  replaces: List<ShownNotice>,
  can_be_deleted: Bool,
}

fn PartRow.new(number: Str, part: Part) -> PartRow {
  PartRow {
    number,
    description: part.description,
    pack_size: part.pack_size,
    standing: Standing.of(part.status),
    replaced_by: part.status.replacements().map(it => it.number),
  }
}

export query browse(_: User, db: State, query: Query) -> ServerPage<PartRow> {
  var rows = search(db, query)
  standings = query.filter_values("standing")
  rows.retain(row => standings.is_empty() or standings.has(row.standing.name))
  order = query.order("number")
  match order.field {
    "description" => rows.sort_by(row => text_search.fold(row.description))
    "pack_size" => rows.sort_by(row => row.pack_size)
    "standing" => rows.sort_by(row => Int(row.standing))
    else => {}
  }

  if order.is_descending { rows.reverse() }
  query.page_of(rows)
}

// The work of reading a Query grows with the square of its size. No more fits in a page's address.
const max_query_bytes = 4_096

// The parts that have all of the search's words or are its number, in the order of their numbers.
fn search(db: State, query: Query) -> List<PartRow> {
  if query.search.size + query.filter.size + query.sort.size > max_query_bytes {
    fail calls.invalid("That's too long to search for.")
  }

  words = Set.of(query.search_words()).keys()  // A word that's repeated mustn't multiply the work.
  bare = as_bare_number(query.search)
  var rows = List<PartRow>()
  for row in db.parts.all() {
    (number, part) = (row.key(), row.value())
    if words.is_empty() or matches(words, bare, number, part) { rows.push(PartRow(number, part)) }
  }

  rows
}

// Unlike a part number, a search may have any script's letters, and those mustn't be dropped.
fn as_bare_number(search: Str) -> Text {
  pieces = unicode.split_where(search, unicode.is_punctuation_or_symbol)
  unicode.words(pieces.join("")).join("").upper_ascii()
}

fn matches(words: [Text], bare_search: Str, number: Str, part: Part) -> Bool {
  bare_number = without_punctuation(number)
  text = text_search.fold("{number} {bare_number} {part.description}")
  bare_number == bare_search or words.all(word => text.contains(word))
}

// A few parts for what has been typed so far. Those that have it as their whole number come first,
// and then those whose numbers begin that way.
export query suggest(_: User, db: State, typed: Text) -> List<PartRow> {
  if typed.is_blank() { return [] }
  var rows = search(db, Query { search: typed })
  (bare, start) = (as_bare_number(typed), part_number(typed))
  rows.sort_by(row => (without_punctuation(row.number) != bare, not row.number.starts_with(start)))
  rows.truncate(8)
  rows
}

export query open(_: User, db: State, typed: Text) -> OpenPart {
  number = part_number(typed)
  part = access.part(db, number)
  notices = db.notices_naming(number).map(((id, notice)) => shown.notice(db, id, notice))
  OpenPart {
    number,
    details: part.details(),
    standing: Standing.of(part.status),
    notices: notices.filter(it => it.number == number),
    replaces: notices.filter(it => it.number != number and it.is_in_force),
    can_be_deleted: notices.is_empty(),
  }
}

// Returns the number as the catalog spells it.
export mutation add(edit db: State, edit tx: Tx, part: NewPart) -> Text {
  access.check_editor(tx.role)
  number = part_number(part.number)
  if db.parts.has(number) {
    fail calls.invalid("{number} is already in the catalog.", field: "number")
  }

  entered = Part { description: part.description, pack_size: part.pack_size }
  set_part(edit db.parts, edit db.changes, tx, number, entered)
  number
}

// Adds all of the new parts or none, and returns how many were new. A part that's there already
// with the same details is passed over, so an import can be repeated when it has grown.
export mutation add_many(edit db: State, edit tx: Tx, parts: List<NewPart>) -> Int {
  access.check_editor(tx.role)
  add_new(edit db.parts, edit db.changes, tx, parts)
}

pub fn add_new(edit catalog: Parts, edit changes: Changes, tx: Tx, parts: [NewPart]) -> Int {
  claim are_recorded(old catalog, old changes, catalog, changes, tx)
  claim has_grown(old changes, changes)
  claim if loops.has_no_loop(old catalog) { loops.has_no_loop(catalog) }

  size_before = catalog.size()
  for it in parts {
    invariant are_recorded(old catalog, old changes, catalog, changes, tx)
    invariant has_grown(old changes, changes)
    invariant every number: Text {
      if (old catalog).row(number) is some(saved) { identical(catalog.row(number), some(saved)) }
    }

    (number, part) =
      (part_number(it.number), Part { description: it.description, pack_size: it.pack_size })
    if catalog.get(number) is some(saved) {
      if saved.details() == part.details() { continue }
      fail calls.invalid(
        "Nothing was added, since {number} would have two descriptions or pack sizes."
      )
    }

    set_part(edit catalog, edit changes, tx, number, part)
  }

  catalog.size() - size_before
}

export mutation update(
  edit db: State,
  edit tx: Tx,
  number: Text,
  change: Edit<Details>,
) -> Details {
  access.check_editor(tx.role)
  part = access.part(db, number)
  details = change.over(part.details())
  edited = Part { ..part, description: details.description, pack_size: details.pack_size }
  set_part(edit db.parts, edit db.changes, tx, number, edited)
  details
}

// This is for a part that was entered by mistake. It doesn't look at anyone's lists, since a
// refusal would tell the editor what's on them.
export mutation delete(edit db: State, edit tx: Tx, number: Text, seen: Seen<Details>) {
  access.check_editor(tx.role)
  seen.check_unchanged(access.part(db, number).details())
  if db.is_named_by_notice(number) {
    fail calls.invalid("A notice names {number}, so it has to stay in the catalog.")
  }

  set_part(edit db.parts, edit db.changes, tx, number, none)
}
