// Decides whether a text's first row is headings, and which of its columns are read.
import csv
import ../../../share/values { without_punctuation }
import ./columns { Column, Field, description_column }
import ./numbers { is_currency_sign, whole_number }
import ./rows { Row, Unreadable, separators }

// Positions count from 0, and `width` is how many headings there are, read or not.
pub data Headings {
  width: Int,
  positions: List<Int?> = List.filled(Field.all.size, none),  // for each Field
  last_filled: Int = 0,  // the last column that has to have a cell in every row
  last_needed: Int = 0,  // the last column that has to be there
  last_read: Int = 0,

  // For each heading, whether it's over part numbers that are read, or over descriptions.
  holds_text: List<Bool>,

  // The label of a column that could be in either of two places.
  repeated: Text? = none,
}

pub fn Headings.position(self, field: Field) -> Int? { @positions[Int(field)] }

pub fn Headings.has_part_numbers(self, at: Int) -> Bool {
  @position(:part) == at or @position(:new_part) == at
}

// Headings settle it, whatever the cells below them have.
pub fn separator_of(text: Str, columns: [Column]) -> csv.Separator {
  first_line = text.lines().first_where(line => not line.is_blank()) else ""
  for separator in separators {
    cells = first_line.split(separator).list().map(cell => Text(cell))
    if names_all(cells, columns) { return separator }
  }

  if text.has('\t') { '\t' } else { csv.guess_separator(text) }
}

// Returns none if the first row isn't headings, and fails if they leave a needed column in doubt.
// Given `no_headings`, it fails with that message where it would have returned none.
pub fn read_headings(rows: [Row], columns: [Column], no_headings: Str?) -> Headings? {
  cells = rows.first()?.cells() else []
  if not names_all(cells, columns) {
    if no_headings is some(message) { fail Unreadable { message } }

    // A row that has no count can't be an item, so if it has a heading then others are missing.
    has_count = cells.any(cell => whole_number(cell) is not none)
    if has_count or not columns.any(it => is_named(it, cells)) { return none }
  }

  names = cells.map(cell => if cell.chars.any(is_currency_sign) { "" } else { heading_name(cell) })
  headings = find_columns(names, rows[0].width(), columns)
  check_clear(headings, names, rows, columns)
  headings
}

// If a heading's quote ends in the next row's first cell, its other cells widen the headings.
pub fn may_hide_row(first: Row, others: [Row]) -> Bool {
  is_width_confirmed = others.any(row => row.width() >= first.width() and not row.runs_over_lines())
  first.may_be_several() or (first.runs_over_lines() and not is_width_confirmed)
}

// Digits count, or else the row "PN-100, 5 pcs" would be taken for headings, and never ordered.
fn heading_name(cell: Str) -> Text { without_punctuation(cell.lower_ascii()) }

fn is_named(column: Column, cells: [Text]) -> Bool {
  cells.any(cell => column.goes_by(heading_name(cell)))
}

fn names_all(cells: [Text], columns: [Column]) -> Bool {
  columns.all(it => it.need is :nothing or is_named(it, cells))
}

fn find_columns(names: [Text], width: Int, columns: [Column]) -> Headings {
  var headings = Headings { width, holds_text: names.map(it => description_column.goes_by(it)) }
  for column in columns {
    at = (column.headings + column.vague_headings).filter_map(name => names.find(name)).first()
      else continue
    headings.positions[Int(column.field)] = at
    headings.last_read = max(headings.last_read, at)
    if column.need is not :nothing { headings.last_needed = max(headings.last_needed, at) }
    if column.need is :every_cell { headings.last_filled = max(headings.last_filled, at) }
    if headings.has_part_numbers(at) { headings.holds_text[at] = true }

    rivals = names.count(it => if column.takes_best { it == names[at] } else { column.goes_by(it) })
    if rivals > 1 { headings.repeated = copy column.label }
  }

  headings
}

// A vague heading is only read if no column but a description is ignored, since that other column
// may be the one that's meant.
fn check_clear(headings: Headings, names: [Text], rows: [Row], columns: [Column]) {
  var wanted = List<Text>()
  for column in columns {
    is_clear = match headings.position(column.field) {
      some(at) => column.headings.has(names[at]) or not ignores_column(headings, names, rows)
      none => column.need is :nothing
    }

    if not is_clear {
      wanted.push("{column.title} over the column that has {column.label}")
    }
  }

  if not wanted.is_empty() {
    fail Unreadable { message: "Write the heading {wanted.join(", and ")}." }
  }
}

fn ignores_column(headings: Headings, names: [Text], rows: [Row]) -> Bool {
  rows.any(row => any at in 0..min(row.size, headings.width) {
    not headings.positions.has(at)
      and not row.cell(at).is_empty()
      and not (names.get(at) is some(name) and description_column.goes_by(name))
  })
}
