// Splits pasted text into rows of cells. It doesn't judge what they mean.
import csv
import unicode

pub const separators: List<csv.Separator> = ['\t', ',', ';', '|']

// A row can't be read, or could mean two things.
pub data Unreadable { message: Text }

// Lines count from 1. `written` has all the cells with the spaces round them, and `size` counts
// them up to the last that isn't blank. Where commas separate them, `runs_on` says of each whether
// it ends at an unquoted comma between two digits.
pub data Row {
  line: Int,
  separator: csv.Separator,
  written: List<Text>,
  size: Int,
  runs_on: List<Bool>,
}

pub fn Row.width(self) -> Int { @written.size }

// A cell that the row leaves off is blank.
pub fn Row.cell(self, at: Int) -> Str {
  if at < @size { trimmed(@written[at], @separator) } else { "" }
}

pub fn Row.cells(self) -> List<Text> { List.filled_by(@size, at => Text(@cell(at))) }

pub fn Row.quotes_separator(self) -> Bool { @written.any(cell => cell.has(@separator)) }

pub fn Row.runs_over_lines(self) -> Bool { @written.any(has_line_break) }

// Two ditto marks read as the quotes round one cell, which takes in all that's between them.
pub fn Row.may_be_several(self) -> Bool {
  @written.any(cell => has_line_break(cell) and cell.has(@separator))
}

// Leaves out blank rows.
pub fn split_rows(text: Str, separator: csv.Separator) -> List<Row> fails csv.ParseError {
  repaired = with_bare_quotes_repaired(text, separator)
  marked = if separator == ',' {
    with_bare_quotes_repaired(with_digits_marked(text), ',')
  } else {
    ""
  }

  var reader = csv.reader(repaired, separator), marks = csv.reader(marked, separator)
  var rows = List<Row>()
  while reader.next() {
    runs_on: List<Bool> = if marks.next() { marks.row.map(cell => cell.ends_with("1")) } else { [] }
    last = reader.row.find_last_where(cell => not trimmed(cell, separator).is_empty()) else continue
    rows.push(Row { line: reader.line, separator, written: reader.row, size: last + 1, runs_on })
  }

  rows
}

// A quote in the middle of a cell is usually inches.
fn with_bare_quotes_repaired(text: Str, separator: csv.Separator) -> Text {
  csv.repair(text, separator, csv.Leniency { quotes: :allow_bare })
}

// A reader doesn't say which cells were quoted. So this copy has the same cells, but a digit is 1
// if a comma and another digit come straight after it, and otherwise 0.
fn with_digits_marked(text: Str) -> Text {
  var bytes: List<u8> = copy text.bytes
  for i, byte in text.bytes {
    if not byte.is_digit() { continue }
    runs_on = i + 2 < text.size and text[i + 1] == ',' and text[i + 2].is_digit()
    bytes[i] = if runs_on { '1' } else { '0' }
  }

  bytes.utf8_lossy()
}

// A tab that stray quotes have taken into a cell stays there, so that the cell isn't misread.
fn trimmed(cell: Str, separator: csv.Separator) -> Str {
  rest = unicode.trim(cell)
  if separator == '\t' and cell.has('\t') and not rest.is_empty() { cell } else { rest }
}

fn has_line_break(cell: Str) -> Bool { cell.has('\n') or cell.has('\r') }
