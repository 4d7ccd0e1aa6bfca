// The catalog's parts, which everyone reads and editors enter.
import calls
import fields
import text_search
import extra/data_table { Query, ServerPage }
import server/backend { Tx, User }
import ../share/values { Description, PackSize, TypedNumber, part_number }
import ./access
import ./state { Part, State }

pub data NewPart { number: TypedNumber, description: Description, pack_size: PackSize }

pub data PartRow { key number: Text, description: Text, pack_size: Int }

pub PartRow is fields.Fields

fn PartRow.new(number: Str, part: Part) -> PartRow {
  PartRow { number, description: part.description, pack_size: part.pack_size }
}

export query browse(_: User, db: State, query: Query) -> ServerPage<PartRow> {
  var rows = search(db, query.search_words())
  order = query.order("number")
  match order.field {
    "description" => rows.sort_by(row => text_search.fold(row.description))
    "pack_size" => rows.sort_by(row => row.pack_size)
    else => {}
  }

  if order.is_descending { rows.reverse() }
  query.page_of(rows)
}

// The parts that have all of the words, in the order of their numbers.
fn search(db: State, words: [Text]) -> List<PartRow> {
  var rows = db.parts.all().map(row => PartRow(row.key(), row.value()))
  rows.retain(
    row => words.all(word => text_search.contains("{row.number} {row.description}", word))
  )
  rows
}

// Returns the number as the catalog spells it.
export mutation add(edit db: State, edit tx: Tx, part: NewPart) -> Text {
  access.check_editor(tx.role)
  number = part_number(part.number)
  if db.parts.has(number) {
    fail calls.invalid("{number} is already in the catalog.", field: "number")
  }

  db.parts.insert(number, Part { description: part.description, pack_size: part.pack_size })
  number
}
