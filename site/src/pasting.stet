// Reads what's pasted from a spreadsheet, a CSV file or an email. A row that could mean two things
// is a problem and is never guessed at, since a wrong quantity would be ordered unnoticed.
import csv
import unicode
import ../../share/values {
  Description, NewPart, PackSize, Quantity, Ratio, Reason, SheetRow, TypedLine, TypedNumber,
  TypedReplacement, part_number, without_punctuation,
}
import ./pasting/rows { Row, separators, split_rows }

// Lines count from 1.
pub data Problem { line: Int, message: Text }

pub data Pasted<T: Owned> { items: List<T>, problems: List<Problem> }

// What a sheet has to have of a column. If that's just its heading, or nothing, a cell may be
// blank.
type Need = every_cell | heading | nothing

// `headings` has the plain names that the column may go by, in lower-case letters alone, and
// `title` is the one to suggest. Its `vague_headings` may mean something else. If it `takes_best`,
// a sheet may have several of all those, and the earliest here is the one that's read.
data Column {
  label: Text,
  title: Text,
  headings: List<Text>,
  vague_headings: List<Text> = [],
  takes_best: Bool = true,
  need: Need = :every_cell,
  has_part_numbers: Bool = false,
}

fn Column.goes_by(self, name: Text) -> Bool { @headings.has(name) or @vague_headings.has(name) }

const number_column = Column {
  label: "a part number",
  title: "Part",
  headings: ["partnumber", "partno", "pn", "part"],
  vague_headings: ["sku", "number"],
  has_part_numbers: true,
}

const quantity_column = Column {
  label: "a quantity",
  title: "Qty",
  headings: ["quantity", "qty"],
  vague_headings: ["pieces", "pcs"],
  takes_best: false,
}

const description_column = Column {
  label: "a description",
  title: "Description",
  headings: ["description", "name"],
}

const pack_column = Column {
  label: "a pack size",
  title: "Pack size",
  headings: ["packsize"],
  vague_headings: ["pack"],
}

const notice_columns: List<Column> = [
  Column { label: "an old part", title: "Old part", headings: ["oldpart"], has_part_numbers: true },
  Column {
    label: "a new part",
    title: "New part",
    headings: ["newpart"],
    need: :heading,
    has_part_numbers: true,
  },
  Column { ..description_column, headings: ["description"], need: :nothing },
  Column { label: "a reason", title: "Reason", headings: ["reason"], need: :nothing },
  quantity_column,
]

data Unreadable { message: Text }

pub fn read_lines(text: Str) -> Pasted<TypedLine> {
  read_rows(text, [number_column, quantity_column], (_, cells) => TypedLine {
    number: number_in(cells[0]),
    quantity: Quantity.of(digits_in(cells[1]))
      else fail Unreadable { message: "A quantity has to be from 1 to 1,000,000." },
  })
}

pub fn read_parts(text: Str) -> Pasted<NewPart> {
  read_rows(text, [number_column, description_column, pack_column], (_, cells) => NewPart {
    number: number_in(cells[0]),
    description: description_in(cells[1]),
    pack_size: PackSize.of(digits_in(cells[2]))
      else fail Unreadable { message: "A pack size has to be from 1 to 100,000." },
  })
}

// A maker's sheet of replacements.
pub fn read_notices(text: Str) -> Pasted<SheetRow> {
  no_headings = "The first row needs the headings Old part, New part and Qty."
  read_rows(text, notice_columns, no_headings: no_headings, (line, cells) => SheetRow {
    line,
    old_part: number_in(cells[0]),
    description: if cells[2].is_empty() { none } else { description_in(cells[2]) },
    replacement: replacement_in(cells[1], digits_in(cells[4])),
    reason: if cells[3].is_empty() { none } else { reason_in(cells[3]) },
  })
}

// A slip in one cell mustn't discontinue a part, so it takes both.
fn replacement_in(new_part: Str, quantity: Int) -> TypedReplacement? {
  if new_part.is_empty() and quantity == 0 { return none }
  if new_part.is_empty() or quantity == 0 {
    fail Unreadable {
      message: "If nothing replaces it, leave New part blank and put a Qty of 0. Otherwise give a new part and how many.",
    }
  }

  TypedReplacement {
    number: number_in(new_part),
    quantity: Ratio.of(quantity)
      else fail Unreadable { message: "A quantity has to be from 1 to 1,000." },
  }
}

fn description_in(cell: Str) -> Description {
  Description.of(cell)
    else fail Unreadable { message: "A description has to be from 1 to 120 characters." }
}

fn reason_in(cell: Str) -> Reason {
  Reason.of(cell) else fail Unreadable { message: "A reason can have up to 500 characters." }
}

fn number_in(cell: Str) -> TypedNumber {
  TypedNumber.of(part_number(cell))
    else fail Unreadable { message: "“{cell}” isn't a part number." }
}

// 1,500 and 1.500 are each one and a half in some countries, so only digits will do.
fn digits_in(cell: Str) -> Int {
  cell.parse_digits(10)
    else fail Unreadable { message: "“{cell}” has to be a whole number, in digits alone." }
}

// `read_item` is given a row's line, and a cell for each of `columns`, in their order. The last is
// a count of pieces. If the rows can't be read without headings, `no_headings` is what to say.
fn read_rows<T: Owned>(
  text: Str,
  columns: [Column],
  no_headings: Str? = none,
  read_item: fn(Int, [Text]) -> T fails Unreadable,
) -> Pasted<T> {
  var items = List<T>(), problems = List<Problem>()
  rows = split_rows(text, separator_of(text, columns)) catch error {
    problems.push(Problem { line: error.line, message: "Here {error.kind.message()}." })
    return Pasted { items, problems }
  }

  header = read_header(rows, columns, no_headings) catch unreadable {
    problems.push(Problem { line: rows.first()?.line else 1, message: unreadable.message })
    return Pasted { items, problems }
  }

  if header is not none and headings_may_hide_row(rows[0], rows[1..]) {
    message = "A quote in the headings may take in a row. Take out the quote, or the line break."
    problems.push(Problem { line: rows[0].line, message })
  }

  has_separator = separators.any(it => text.has(it))
  for row in rows[if header is none { 0 } else { 1 }..] {
    items.push(
      read_item(row.line, pick_cells(row, header, columns, has_separator))
    ) catch unreadable {
      problems.push(Problem { line: row.line, message: unreadable.message })
    }
  }

  Pasted { items, problems }
}

// Headings settle it, whatever the cells below them have.
fn separator_of(text: Str, columns: [Column]) -> csv.Separator {
  first_line = text.lines().first_where(line => not line.is_blank()) else ""
  for separator in separators {
    cells = first_line.split(separator).list().map(cell => Text(cell))
    if names_all(cells, columns) { return separator }
  }

  if text.has('\t') { '\t' } else { csv.guess_separator(text) }
}

// If a heading's quote ends in the next row's first cell, its other cells widen the headings.
fn headings_may_hide_row(headings: Row, others: [Row]) -> Bool {
  is_width_confirmed =
    others.any(row => row.width() >= headings.width() and not row.runs_over_lines())
  headings.may_be_several() or (headings.runs_over_lines() and not is_width_confirmed)
}

// "A 1,500" could be 1,500 of the part A, or 500 of the part "A 1".
fn may_be_thousands(cells: [Text]) -> Bool {
  [before, after] = cells else return false
  (last_word, digits) = (before.cut_last(' ').1 else return false, unicode.trim(after))
  after.starts_with(digits) and make_thousands(last_word, digits)
}

fn thousands_marks(cells: [Text]) -> List<Int> {
  var marks = List<Int>()
  for i in 1..cells.size {
    if make_thousands(cells[i - 1].trim_start(), cells[i].cut(' ').0) { marks.push(i - 1) }
  }

  marks
}

fn make_thousands(before: Str, after: Str) -> Bool {
  1 <= before.size <= 3 and after.size == 3 and is_digits("{before}{after}")
}

// A row that leaves off its last cells has room for commas inside numbers. Returns the position of
// a cell whose comma is one of those, if the row could then have another count.
fn comma_that_changes_count(row: Row, header: Header, columns: [Column]) -> Int? {
  count_at = try header.positions[columns.size - 1]
  written = try whole_number(row.cell(count_at))

  // Each comma that's inside a number before the count moves that one cell along. Taking them all
  // moves it furthest, and it could be at any cell up to there.
  var joined = List<Int>()
  for column in 0..count_at {
    if header.holds_text[column] { continue }
    while row.runs_on.get(column + joined.size) == true { joined.push(column + joined.size) }
  }

  // Only a row that has a count of 0 can leave off its new part.
  room_with_zero = row.size - 1 - header.last_of(columns, it => it.need is :every_cell)
  room = row.size - 1 - header.last_of(columns, it => it.need is not :nothing)
  for moved in 0..=min(joined.size, room_with_zero) {
    at = count_at + moved
    count = whole_number(row.cell(at)) else continue
    if count != written and (moved <= room or count == "0") { return joined[0] }
    if moved < room and row.runs_on[at] and whole_number(pair_at(row, at)) is not none { return at }
  }

  none
}

fn pair_at(row: Row, at: Int) -> Text { "{row.cell(at)},{row.cell(at + 1)}" }

// The digits of a whole number that's alone or before a unit, without its thousands marks or any
// zeros in front. It may be of any size, since 1,500 isn't meant as 1 even where it's over a limit.
fn whole_number(cell: Str) -> Text? {
  (first, after_first) = cut_digits(cell)
  var digits = Text(first), rest = after_first
  while rest.strip_prefix(",").map(cut_digits) is some((group, after))
      and make_thousands(first, group) {
    digits.add(group)
    rest = after
  }

  if first.is_empty() or not may_be_unit(rest) { return none }
  significant = unicode.split_prefix_where(digits, c => c == '0').1
  if significant.is_empty() { "0" } else { significant }
}

fn cut_digits(text: Str) -> (Str, Str) { unicode.split_prefix_where(text, c => c.is_digit()) }

// Whatever follows a number may be its unit, unless it makes that a price, or goes on with it as
// in 12.50, 3/4 or 2027-01-09.
fn may_be_unit(rest: Str) -> Bool {
  goes_on = rest.size > 1 and rest[0] is '.' | ',' | '/' | '-' | ':' and rest[1].is_digit()
  not goes_on and rest.trim_start().chars.first().map(is_currency_sign) != true
}

fn is_currency_sign(c: Char) -> Bool { unicode.category(c) is :currency_symbol }

// What looks just like thousands is doubted even between quotes or after a description, and also if
// it would move another cell into a column that's read. Returns the position of its first half.
fn doubtful_thousands_mark(row: Row, header: Header, columns: [Column]) -> Int? {
  last_needed_at = header.last_of(columns, it => it.need is not :nothing)
  if row.size <= last_needed_at + 1 { return none }
  count_at = try header.positions[columns.size - 1]
  last_at = header.last_of(columns, _ => true)
  numbers_at = header.positions_of(columns, it => it.has_part_numbers)
  has_other_count = any at in count_at + 1..row.size { is_digits(row.cell(at).cut(' ').0) }
  thousands_marks(row.written).first_where(at => {
    moves_cells = not numbers_at.has(at) and at < last_at and (at > count_at or has_other_count)
    at == count_at or moves_cells
  })
}

fn is_digits(text: Str) -> Bool { text.parse_digits(10) is not none }

// Where each column is, if it's there, and how many columns there are in all. `repeated` is the
// label of a column that could be in either of two places. `holds_text` says of each heading
// whether it's over part numbers that are read, or over descriptions.
data Header { positions: List<Int?>, width: Int, repeated: Text?, holds_text: List<Bool> }

fn Header.positions_of(self, columns: [Column], is_wanted: fn(Column) -> Bool) -> List<Int> {
  var found = List<Int>()
  for i, column in columns {
    if @positions[i] is some(at) and is_wanted(column) { found.push(at) }
  }

  found
}

fn Header.last_of(self, columns: [Column], is_wanted: fn(Column) -> Bool) -> Int {
  @positions_of(columns, is_wanted).max() else panic("each sheet needs a column of part numbers")
}

// Digits count, or else the row "PN-100, 5 pcs" would be taken for headings, and never ordered.
fn heading_name(cell: Str) -> Text { without_punctuation(cell.lower_ascii()) }

fn is_named(column: Column, cells: [Text]) -> Bool {
  cells.any(cell => column.goes_by(heading_name(cell)))
}

fn names_all(cells: [Text], columns: [Column]) -> Bool {
  columns.all(it => it.need is :nothing or is_named(it, cells))
}

// Returns none if the first row isn't headings, and fails if they leave a needed column in doubt.
fn read_header(rows: [Row], columns: [Column], no_headings: Str?) -> Header? {
  cells = rows.first()?.cells() else []
  if not names_all(cells, columns) {
    if no_headings is some(message) { fail Unreadable { message } }

    // A row that has no count can't be an item, so if it has a heading then others are missing.
    has_count = cells.any(cell => whole_number(cell) is not none)
    if has_count or not columns.any(it => is_named(it, cells)) { return none }
  }

  names = cells.map(cell => if cell.chars.any(is_currency_sign) { "" } else { heading_name(cell) })
  var header = Header {
    positions: [],
    width: rows[0].width(),
    repeated: none,
    holds_text: names.map(it => description_column.goes_by(it)),
  }

  for column in columns {
    found = (column.headings + column.vague_headings).filter_map(name => names.find(name)).first()
    header.positions.push(found)
    at = found else continue
    rivals = names.count(it => if column.takes_best { it == names[at] } else { column.goes_by(it) })
    if rivals > 1 { header.repeated = copy column.label }
    if column.has_part_numbers { header.holds_text[at] = true }
  }

  check_headings(header, names, rows, columns)
  header
}

// A vague heading is only read if no column but a description is ignored, since that other column
// may be the one that's meant.
fn check_headings(header: Header, names: [Text], rows: [Row], columns: [Column]) {
  ignores_column = rows.any(row => any at in 0..min(row.size, header.width) {
    is_description = names.get(at) is some(name) and description_column.goes_by(name)
    not row.cell(at).is_empty() and not header.positions.has(at) and not is_description
  })

  var wanted = List<Text>()
  for i, column in columns {
    is_clear = match header.positions[i] {
      some(at) => column.headings.has(names[at]) or not ignores_column
      none => column.need is :nothing
    }

    if not is_clear {
      wanted.push("{column.title} over the column that has {column.label}")
    }
  }

  if not wanted.is_empty() {
    fail Unreadable { message: "Write the heading {wanted.join(", and ")}." }
  }
}

// `has_separator` is about the whole text, and not just this row.
fn pick_cells(row: Row, header: Header?, columns: [Column], has_separator: Bool) -> List<Text> {
  if row.may_be_several() {
    fail Unreadable {
      message: "A quote here takes in the next line too. Take out the quote, or the line break.",
    }
  }

  cells = row.cells()
  if header is some(known) {
    if known.repeated is some(label) {
      fail Unreadable { message: "Two columns could hold {label}. Change one of their headings." }
    }

    // A stray separator moves cells along, and then all that sticks out may be a blank one. Stray
    // quotes move them back, by joining two cells.
    may_have_moved =
      row.width() > known.width or (row.width() < known.width and row.quotes_separator())
    filled = known.positions_of(columns, it => it.need is :every_cell)
    if may_have_moved or filled.any(at => at >= cells.size) {
      fail Unreadable { message: "This doesn't fit the headings in the first row." }
    }

    if row.separator == ','
        and (doubtful_thousands_mark(row, known, columns)
            else comma_that_changes_count(row, known, columns))
          is some(at) {
      fail Unreadable {
        message: "If “{pair_at(row, at)}” is one number, take out its comma. If not, put a space after it, or paste the cells from a spreadsheet.",
      }
    }

    return known.positions.map(it => if it is some(at) and at < cells.size {
      copy cells[at]
    } else {
      ""
    })
  }

  if row.separator == ',' and may_be_thousands(row.written[..row.size]) {
    fail Unreadable {
      message: "Put a space after the comma, or take it out if it marks thousands.",
    }
  }

  if cells.size == columns.size { return copy cells }

  // People who type a list often put just a space before each quantity. But in a text that has
  // separators, "BRG 204" may be a part whose quantity is missing.
  words = cells[0].split(' ').list().filter(word => not word.is_empty())
  if not has_separator and words.size == 2 and columns.size == 2 {
    return words.map(word => Text(word))
  }

  wanted = columns.map(column => column.label).join(", a comma, ")
  hint = if cells.size > columns.size {
    " For more columns, put headings in the first row."
  } else {
    ""
  }

  fail Unreadable { message: "Write {wanted}.{hint}" }
}
