// Whole lists, drawn with each way of separating and quoting their cells.
import ../../../share/values { TypedLine }
import ../pasting { read_lines }

// Each cell is given with what it should be read as, or none if it makes its row a problem.

table NumberCell | text: Str   | read: Str? {
  plain          | "A-1"       | "A-1"
  spaced         | " brg  204" | "BRG 204"
  digits         | "500"       | "500"
  like_a_heading | "PN-100"    | "PN-100"
  with_comma     | "A,B"       | none
  inches         | "3/4\""     | none
  blank          | ""          | none
}

table QuantityCell | text: Str | read: Int? {
  one              | "1"       | 1
  padded           | " 012 "   | 12
  hundreds         | "500 "    | 500
  most             | "1000000" | 1_000_000
  too_many         | "1000001" | none
  zero             | "0"       | none
  thousands        | "1,500"   | none
  with_unit        | "5 pcs"   | none
  blank            | ""        | none
}

table Scrap  | text: Str {
  word       | "spare"
  number     | "7"
  space      | " "
  comma      | ","
  semicolon  | ";"
  bar        | "|"
  tab        | "\t"
  quote      | "\""
  line_break | "\n"
}

type Note = List<Scrap> where it.size <= 3

data DrawnRow { number: NumberCell, quantity: QuantityCell, notes: [Note; 2], has_gap_above: Bool }

type Rows = List<DrawnRow> where it.size <= 6

// The digits stand for the notes. Only the first has no headings.
table Layout    | columns: Str {
  bare          | "pq"
  headed        | "qp"
  notes_last    | "pq01"
  notes_between | "q0p1"
  notes_first   | "01pq"
}

pub table Mark | text: Str {
  comma        | ","
  semicolon    | ";"
  tab          | "\t"
}

// A spreadsheet's clipboard leaves a cell's quotes bare, and a person leaves its separators bare.
type Quoting = where_needed | always | bare_quotes | bare_separators

// The heading of a column of notes.
table Heading | text: Str {
  plain       | "Note"
  inches      | "Size \""
  open_quote  | "\"Size"
  two_lines   | "Shelf\nmark"
}

data DrawnList {
  layout: Layout,
  mark: Mark,
  quoting: Quoting,
  has_crlf: Bool,
  headings: [Heading; 2],
  rows: Rows,
}

fn DrawnList.cells(self, row: DrawnRow) -> List<Text> {
  @layout.columns.bytes.map(column => match column {
    'p' => Text(row.number.text)
    'q' => Text(row.quantity.text)
    else => row.notes[column - '0'].map(it => it.text).join("")
  })
}

fn DrawnList.line(self, cells: [Text]) -> Text {
  written = cells.map(cell => {
    is_quoted = cell.has('\n') or match @quoting {
      :where_needed => cell.contains(@mark.text) or cell.has('"')
      :always => true
      :bare_quotes => cell.contains(@mark.text)
      :bare_separators => cell.has('"')
    }

    if is_quoted { "\"{cell.replace("\"", "\"\"")}\"" } else { copy cell }
  })

  written.join(@mark.text) + if @has_crlf { "\r\n" } else { "\n" }
}

// The text, and each row that isn't blank with the line that it begins on.
fn DrawnList.write(self) -> (Text, List<(Int, DrawnRow)>) {
  headings = @layout.columns.bytes.map(column => match column {
    'p' => Text("Part No.")
    'q' => Text("Qty")
    else => Text(@headings[column - '0'].text)
  })

  var text = if @layout is :bare { "" } else { @line(headings) }, placed = List<(Int, DrawnRow)>()
  for row in @rows {
    if row.has_gap_above { text.add("\n") }
    if not @cells(row).join("").is_blank() {
      placed.push((text.bytes.count(c => c == '\n') + 1, copy row))
    }

    text.add(@line(@cells(row)))
  }

  (text, placed)
}

fn DrawnRow.meaning(self) -> TypedLine? {
  TypedLine { number: try @number.read, quantity: try @quantity.read }
}

// "BRG 204,500" could have a thousands mark, and a cell of several lines could be several rows.
fn DrawnList.is_unclear(self, row: DrawnRow) -> Bool {
  (@layout is :bare and @mark is :comma and row.number is :spaced and row.quantity is :hundreds)
    or @cells(row).any(cell => cell.has('\n') and cell.contains(@mark.text))
    or (@mark is :comma and @has_thousands_with_note(row))
}

// As in "A,1,777" or "1,7,500,spare", either of which might have left off its last note.
fn DrawnList.has_thousands_with_note(self, row: DrawnRow) -> Bool {
  notes = row.notes.map(note => note.map(it => it.text).join(""))
  joins_quantity = row.quantity is :one and notes[0] == "777"
  joins_number = row.number is :digits and notes[0].trim_start() is "7" | "77" | "777"
  match @layout {
    :notes_last => joins_quantity
    :notes_between => (joins_quantity or joins_number) and not notes[1].is_blank()
    else => false
  }
}

test "each row of a list becomes its own line, or a problem at its own place" (drawn: DrawnList) {
  quoting: Quoting = if drawn.quoting is :always { :always } else { :where_needed }
  list = DrawnList { ..drawn, quoting, headings: [:plain, :plain] }

  (text, rows) = list.write()
  var items = List<TypedLine>(), problems = List<Int>()
  for (line, row) in rows {
    if row.meaning() is some(item) and not list.is_unclear(row) {
      items.push(item)
    } else {
      problems.push(line)
    }
  }

  pasted = read_lines(text)
  expect pasted.items == items and pasted.problems.flat_map(it => it.lines) == problems
}

// Text is only saved if it has no problems, so a user would take out each row that's reported, or
// put the headings right.
test "however a list is written, a row that isn't reported is saved as it was meant" (
  drawn: DrawnList,
) {
  var list = copy drawn
  loop {
    (text, rows) = list.write()
    pasted = read_lines(text)
    problem = pasted.problems.first() else {
      meant = rows.filter(((_, row)) => not (row.number is :blank and row.quantity is :blank))
      expect pasted.items.map(it => some(copy it)) == meant.map(((_, row)) => row.meaning())
      return
    }

    if rows.all(((line, _)) => problem.lines[0] < line) and list.headings != [:plain, :plain] {
      list.headings = [:plain, :plain]
      continue
    }

    at = rows.find_last_where(((line, _)) => line <= problem.lines[0]) else 0
    list.rows = (rows[..at] + rows[at + 1..]).map(((_, row)) => copy row)
  }
}
