// Reads what's pasted from a spreadsheet, a CSV file or an email. A row that could mean two things
// is a problem and is never guessed at, since a wrong quantity would be ordered unnoticed.
//
// The modules in pasting/ find each row's cells, and this one reads the values in them.
import ../../share/problems { Problem }
import ../../share/values {
  Description, NewPart, PackSize, Quantity, Ratio, Reason, SheetRow, TypedLine, TypedNumber,
  TypedReplacement, part_number,
}
import ./pasting/cells { Cells, cells_under_headings, cells_without_headings }
import ./pasting/columns { Column, import_columns, list_columns, sheet_columns }
import ./pasting/headings { may_hide_row, read_headings, separator_of }
import ./pasting/rows { Unreadable, separators, split_rows }

pub data Pasted<T: Owned> { items: List<T>, problems: List<Problem> }

pub fn read_lines(text: Str) -> Pasted<TypedLine> {
  read_rows(text, list_columns, (_, cells) => TypedLine {
    number: number_in(cells.part),
    quantity: Quantity.of(digits_in(cells.count))
      else fail Unreadable { message: "A quantity has to be from 1 to 1,000,000." },
  })
}

pub fn read_parts(text: Str) -> Pasted<NewPart> {
  read_rows(text, import_columns, (_, cells) => NewPart {
    number: number_in(cells.part),
    description: description_in(cells.description),
    pack_size: PackSize.of(digits_in(cells.count))
      else fail Unreadable { message: "A pack size has to be from 1 to 100,000." },
  })
}

// A maker's sheet of replacements.
pub fn read_notices(text: Str) -> Pasted<SheetRow> {
  no_headings = "The first row needs the headings Old part, New part and Qty."
  read_rows(text, sheet_columns, no_headings: no_headings, (line, cells) => SheetRow {
    line,
    old_part: number_in(cells.part),
    description: if cells.description.is_empty() {
      none
    } else {
      description_in(cells.description)
    },
    replacement: replacement_in(cells.new_part, digits_in(cells.count)),
    reason: if cells.reason.is_empty() { none } else { reason_in(cells.reason) },
  })
}

// A slip in one cell mustn't discontinue a part, so it takes both.
fn replacement_in(new_part: Str, quantity: Int) -> TypedReplacement? {
  if new_part.is_empty() and quantity == 0 { return none }
  if new_part.is_empty() or quantity == 0 {
    fail Unreadable {
      message: "If nothing replaces it, leave New part blank and put a Qty of 0. Otherwise give a new part and how many.",
    }
  }

  TypedReplacement {
    number: number_in(new_part),
    quantity: Ratio.of(quantity)
      else fail Unreadable { message: "A quantity has to be from 1 to 1,000." },
  }
}

fn description_in(cell: Str) -> Description {
  Description.of(cell)
    else fail Unreadable { message: "A description has to be from 1 to 120 characters." }
}

fn reason_in(cell: Str) -> Reason {
  Reason.of(cell) else fail Unreadable { message: "A reason can have up to 500 characters." }
}

fn number_in(cell: Str) -> TypedNumber {
  TypedNumber.of(part_number(cell))
    else fail Unreadable { message: "“{cell}” isn't a part number." }
}

// 1,500 and 1.500 are each one and a half in some countries, so only digits will do.
fn digits_in(cell: Str) -> Int {
  cell.parse_digits(10)
    else fail Unreadable { message: "“{cell}” has to be a whole number, in digits alone." }
}

// `read_item` is given a row's line and its cells. If the rows can't be read without headings,
// `no_headings` is what to say.
fn read_rows<T: Owned>(
  text: Str,
  columns: [Column],
  no_headings: Str? = none,
  read_item: fn(Int, Cells) -> T fails Unreadable,
) -> Pasted<T> {
  var items = List<T>(), problems = List<Problem>()
  rows = split_rows(text, separator_of(text, columns)) catch error {
    problems.push(Problem.at(error.line, "Here {error.kind.message()}."))
    return Pasted { items, problems }
  }

  headings = read_headings(rows, columns, no_headings) catch unreadable {
    problems.push(Problem.at(rows.first()?.line else 1, unreadable.message))
    return Pasted { items, problems }
  }

  if headings is not none and may_hide_row(rows[0], rows[1..]) {
    message = "A quote in the headings may take in a row. Take out the quote, or the line break."
    problems.push(Problem.at(rows[0].line, message))
  }

  has_separator = separators.any(it => text.has(it))
  for row in rows[if headings is none { 0 } else { 1 }..] {
    items.push(read_item(row.line, match headings {
      some(it) => cells_under_headings(row, it)
      none => cells_without_headings(row, columns, has_separator)
    })) catch unreadable {
      problems.push(Problem.at(row.line, unreadable.message))
    }
  }

  Pasted { items, problems }
}
