// Picks out of a row the cells that are read, by its headings or else by their order.
import ./columns { Column, Field }
import ./commas
import ./headings { Headings }
import ./rows { Row, Unreadable }

// Each is blank if the text has no such column, or the row leaves it off.
pub data Cells { part: Text, new_part: Text, description: Text, reason: Text, count: Text }

fn Cells.of(cell_for: fn(Field) -> Text) -> Cells {
  Cells {
    part: cell_for(:part),
    new_part: cell_for(:new_part),
    description: cell_for(:description),
    reason: cell_for(:reason),
    count: cell_for(:count),
  }
}

pub fn cells_under_headings(row: Row, headings: Headings) -> Cells {
  check_one_row(row)
  if headings.repeated is some(label) {
    fail Unreadable { message: "Two columns could hold {label}. Change one of their headings." }
  }

  // A stray separator moves cells along, and then all that sticks out may be a blank one. Stray
  // quotes move them back, by joining two cells.
  may_have_moved =
    row.width() > headings.width or (row.width() < headings.width and row.quotes_separator())
  if may_have_moved or row.size <= headings.last_filled {
    fail Unreadable { message: "This doesn't fit the headings in the first row." }
  }

  commas.check_under_headings(row, headings)
  Cells.of(field => if headings.position(field) is some(at) { row.cell(at) } else { "" })
}

// `has_separator` is about the whole text, and not just this row.
pub fn cells_without_headings(row: Row, columns: [Column], has_separator: Bool) -> Cells {
  check_one_row(row)
  commas.check_without_headings(row)
  if row.size == columns.size { return in_order(columns, at => row.cell(at)) }

  // People who type a list often put just a space before each quantity. But in a text that has
  // separators, "BRG 204" may be a part whose quantity is missing.
  if not has_separator and columns.size == 2 {
    words = row.cell(0).split(' ').list().filter(word => not word.is_empty())
    if words.size == 2 { return in_order(columns, at => words[at]) }
  }

  wanted = columns.map(column => column.label).join(", a comma, ")
  hint = if row.size > columns.size {
    " For more columns, put headings in the first row."
  } else {
    ""
  }

  fail Unreadable { message: "Write {wanted}.{hint}" }
}

fn in_order(columns: [Column], cell_at: fn(Int) -> Text) -> Cells {
  Cells.of(field => columns.find_where(it => it.field == field).map(at => cell_at(at)) else "")
}

fn check_one_row(row: Row) {
  if row.may_be_several() {
    fail Unreadable {
      message: "A quote here takes in the next line too. Take out the quote, or the line break.",
    }
  }
}
