// Reads what's pasted from a spreadsheet, a CSV file or an email. A row that could mean two things
// is a problem and is never guessed at, since a wrong quantity would be ordered unnoticed.
import ../../share/values {
  Description, NewPart, PackSize, Quantity, Ratio, Reason, SheetRow, TypedLine, TypedNumber,
  TypedReplacement, part_number,
}
import ./pasting/columns { Column, import_columns, list_columns, sheet_columns }
import ./pasting/commas
import ./pasting/headings { Headings, may_hide_row, read_headings, separator_of }
import ./pasting/rows { Row, Unreadable, separators, split_rows }

// Lines count from 1.
pub data Problem { line: Int, message: Text }

pub data Pasted<T: Owned> { items: List<T>, problems: List<Problem> }

pub fn read_lines(text: Str) -> Pasted<TypedLine> {
  read_rows(text, list_columns, (_, cells) => TypedLine {
    number: number_in(cells[0]),
    quantity: Quantity.of(digits_in(cells[1]))
      else fail Unreadable { message: "A quantity has to be from 1 to 1,000,000." },
  })
}

pub fn read_parts(text: Str) -> Pasted<NewPart> {
  read_rows(text, import_columns, (_, cells) => NewPart {
    number: number_in(cells[0]),
    description: description_in(cells[1]),
    pack_size: PackSize.of(digits_in(cells[2]))
      else fail Unreadable { message: "A pack size has to be from 1 to 100,000." },
  })
}

// A maker's sheet of replacements.
pub fn read_notices(text: Str) -> Pasted<SheetRow> {
  no_headings = "The first row needs the headings Old part, New part and Qty."
  read_rows(text, sheet_columns, no_headings: no_headings, (line, cells) => SheetRow {
    line,
    old_part: number_in(cells[0]),
    description: if cells[2].is_empty() { none } else { description_in(cells[2]) },
    replacement: replacement_in(cells[1], digits_in(cells[4])),
    reason: if cells[3].is_empty() { none } else { reason_in(cells[3]) },
  })
}

// A slip in one cell mustn't discontinue a part, so it takes both.
fn replacement_in(new_part: Str, quantity: Int) -> TypedReplacement? {
  if new_part.is_empty() and quantity == 0 { return none }
  if new_part.is_empty() or quantity == 0 {
    fail Unreadable {
      message: "If nothing replaces it, leave New part blank and put a Qty of 0. Otherwise give a new part and how many.",
    }
  }

  TypedReplacement {
    number: number_in(new_part),
    quantity: Ratio.of(quantity)
      else fail Unreadable { message: "A quantity has to be from 1 to 1,000." },
  }
}

fn description_in(cell: Str) -> Description {
  Description.of(cell)
    else fail Unreadable { message: "A description has to be from 1 to 120 characters." }
}

fn reason_in(cell: Str) -> Reason {
  Reason.of(cell) else fail Unreadable { message: "A reason can have up to 500 characters." }
}

fn number_in(cell: Str) -> TypedNumber {
  TypedNumber.of(part_number(cell))
    else fail Unreadable { message: "“{cell}” isn't a part number." }
}

// 1,500 and 1.500 are each one and a half in some countries, so only digits will do.
fn digits_in(cell: Str) -> Int {
  cell.parse_digits(10)
    else fail Unreadable { message: "“{cell}” has to be a whole number, in digits alone." }
}

// `read_item` is given a row's line, and a cell for each of `columns`, in their order.
fn read_rows<T: Owned>(
  text: Str,
  columns: [Column],
  no_headings: Str? = none,
  read_item: fn(Int, [Text]) -> T fails Unreadable,
) -> Pasted<T> {
  var items = List<T>(), problems = List<Problem>()
  rows = split_rows(text, separator_of(text, columns)) catch error {
    problems.push(Problem { line: error.line, message: "Here {error.kind.message()}." })
    return Pasted { items, problems }
  }

  header = read_headings(rows, columns, no_headings) catch unreadable {
    problems.push(Problem { line: rows.first()?.line else 1, message: unreadable.message })
    return Pasted { items, problems }
  }

  if header is not none and may_hide_row(rows[0], rows[1..]) {
    message = "A quote in the headings may take in a row. Take out the quote, or the line break."
    problems.push(Problem { line: rows[0].line, message })
  }

  has_separator = separators.any(it => text.has(it))
  for row in rows[if header is none { 0 } else { 1 }..] {
    items.push(
      read_item(row.line, pick_cells(row, header, columns, has_separator))
    ) catch unreadable {
      problems.push(Problem { line: row.line, message: unreadable.message })
    }
  }

  Pasted { items, problems }
}

// `has_separator` is about the whole text, and not just this row.
fn pick_cells(row: Row, header: Headings?, columns: [Column], has_separator: Bool) -> List<Text> {
  if row.may_be_several() {
    fail Unreadable {
      message: "A quote here takes in the next line too. Take out the quote, or the line break.",
    }
  }

  cells = row.cells()
  if header is some(known) {
    if known.repeated is some(label) {
      fail Unreadable { message: "Two columns could hold {label}. Change one of their headings." }
    }

    // A stray separator moves cells along, and then all that sticks out may be a blank one. Stray
    // quotes move them back, by joining two cells.
    may_have_moved =
      row.width() > known.width or (row.width() < known.width and row.quotes_separator())
    if may_have_moved or row.size <= known.last_filled {
      fail Unreadable { message: "This doesn't fit the headings in the first row." }
    }

    commas.check_under_headings(row, known)
    return columns.map(it => if known.position(it.field) is some(at) and at < cells.size {
      copy cells[at]
    } else {
      ""
    })
  }

  commas.check_without_headings(row)
  if cells.size == columns.size { return copy cells }

  // People who type a list often put just a space before each quantity. But in a text that has
  // separators, "BRG 204" may be a part whose quantity is missing.
  words = cells[0].split(' ').list().filter(word => not word.is_empty())
  if not has_separator and words.size == 2 and columns.size == 2 {
    return words.map(word => Text(word))
  }

  wanted = columns.map(column => column.label).join(", a comma, ")
  hint = if cells.size > columns.size {
    " For more columns, put headings in the first row."
  } else {
    ""
  }

  fail Unreadable { message: "Write {wanted}.{hint}" }
}
