// Each line that was read, and then each problem.
fn read(text: Str) -> List<Text> {
  pasted = read_lines(text)
  pasted.items.map(it => "{it.quantity} × {it.number}")
    + pasted.problems.map(it => "line {it.line}: {it.message}")
}

test "two columns are read, however they're separated" {
  text = each(
    "brg 204,12\nA-1,3",
    "BRG 204, 12\r\n\r\n A-1 , 3 \r\n",
    "BRG 204\t12\t\n\t\t\nA-1\t3\u{a0}\t",
    "\u{feff}BRG 204;12\nA-1;3",
    "\"BRG 204\",\"12\"\nA-1,3",
  )
  expect read(text) == ["12 × BRG 204", "3 × A-1"]
}

test "headings say which of several columns to read" {
  expect read("Number\tQty.\tDescription\tPart No.\n1\t4\t1/2\" valve, brass\tVLV-12\n")
    == ["4 × VLV-12"]
  expect read("Part,Quantity,Note\nA,2\nB,3,spare") == ["2 × A", "3 × B"]
  expect read(each("Part,Qty\nBRG 204,100", "BRG 204, 100")) == ["100 × BRG 204"]
  expect read(each("", " \n", "Part,Quantity")).is_empty()
}

test "a row that's unclear is a problem, with its line's number" {
  expect read("A,1\n\nB\nC,0\n=D,1\nE,two") == [
    "1 × A",
    "line 3: Write a part number, a comma, a quantity.",
    "line 4: A quantity has to be from 1 to 1,000,000.",
    "line 5: “=D” isn't a part number.",
    "line 6: “two” has to be a whole number, in digits alone.",
  ]
  expect read("A,1\n\"B,2") == ["line 2: Here a quote isn't closed."]
}

test "a part number with a space isn't taken for a quantity among rows that have commas" {
  pasted = read_lines("BRG 204\nSEAL-20,3")
  expect pasted.problems.map(it => it.line) == [1]
    and pasted.items.map(it => it.number) == ["SEAL-20"]
  expect read("BRG-204 4\nSEAL-20   3") == ["4 × BRG-204", "3 × SEAL-20"]
}

test "a quantity with a comma or a point in it is never read as another number" {
  text = each(
    "A,1,500",
    "A\t1,500",
    "A;1.500",
    "A 1,500",
    "A 1 500",
    "A 1.5",
    "Part,Qty\nA,1,500",
    "A,-5",
    "A,1e3",
  )
  expect read_lines(text).items.is_empty() and read_lines(text).problems.size == 1
}

test "a thousands mark is a problem even if the headings have room for another cell" {
  text = each(
    "Part,Qty,Note\nA,1,500",
    "Part,Qty,Note\nA,1,500 pcs",
    "Qty,Part,Note\n1,500,A",
    "Part,Price,Qty,Note\nA,1,200,5",
  )
  expect read_lines(text).items.is_empty() and read_lines(text).problems.size == 1
  expect read_parts("Part,Description,Pack size,Note\nA,Bolt,1,000").items.is_empty()
}

test "three digits after a comma are read if they can't be the end of a number that matters" {
  text = each(
    "Part,Qty,Note\nA,100, 500",
    "Part,Qty,Price\nA,100,250.00",
    "Part,Qty,Note,Bin,Row\nA,100,spare,1,500",
    "Part,Bin,Qty\nA,1,100",
    "Line,Qty,Part,Note\n1,100,A,spare",
    "Part\tQty\tPrice\nA\t100\t250",
  )
  expect read(text) == ["100 × A"]
  expect read("Part,Qty,Bin\n608,100,7") == ["100 × 608"]
}

test "a price's comma, or a thousands mark before a unit, doesn't change a quantity" {
  text = each(
    "Part,Price,Qty,Note\nSEAL-20-M,$1,200,5",
    "Part,Price,Qty,Note\nSEAL-20-M,EUR 1,200,5",
    "Part,Price,Qty,Note\nSEAL-20-M,12,50,5",
    "Part,Qty,Note\nWSH-M8,1,500pcs",
    "Part,Qty,Note\nFLT-10,2,000ea",
  )
  expect read_lines(text).items.is_empty() and read_lines(text).problems.map(it => it.line) == [2]
}

test "nor does either change a pack size, or a quantity on a maker's sheet" {
  parts = read_parts(
    each(
      "Part,Description,Price,Pack size,Note\nRIV-4,Rivet,$1,200,50",
      "Part,Description,Pack size,Note\nRIV-4,Rivet,1,000pcs",
    )
  )
  expect parts.items.is_empty() and parts.problems.map(it => it.line) == [2]
  notices = read_notices(
    each(
      "Old part,New part,Price,Qty,Reason\nFLT-10,WSH-M8,$1,200,5",
      "Old part,New part,Qty,Reason\nFLT-10,WSH-M8,1,500pcs",
      "Old part,Price,Qty,New part\nFLT-10,$1,200,0",
    )
  )
  expect notices.items.is_empty() and notices.problems.map(it => it.line) == [2]
}

test "a comma between digits is a separator if the row has no other whole quantity" {
  text = each(
    "Part,Price,Qty,Note\nSEAL-20-M,\"$1,200\",5,",
    "Part,Price,Qty,Note\nSEAL-20-M,12,5,urgent",
    "Part\tPrice\tQty\tNote\nSEAL-20-M\t$1,200\t5",
    "Part,Qty,Price\nSEAL-20-M,5,12",
    "Part,Qty,Price\nSEAL-20-M,5,12.50",
    "Part,Qty,Price\nSEAL-20-M,5,125.50",
    "Part,Description,Qty,Price\nSEAL-20-M,Seal 20,5,12",
    "Part,Price,Qty,Note\nSEAL-20-M,\"12\",5,7",
    "Part,Price,Qty,Note\nSEAL-20-M,12,5,5 pcs",
    "Part,Price,Qty,Note\nSEAL-20-M,12,5,2027-01-09",
    "Part,Weight,Qty,Price\nSEAL-20-M,12,5,30€",
  )
  expect read(text) == ["5 × SEAL-20-M"]
  expect read("Part,Qty,Price\nBRG-204,5,12") == ["5 × BRG-204"]
  expect read_sheet("Old part,Qty,New part\n607,1,608ZZ") == ["2: 607 [] by 1 × 608ZZ []"]
}

// The problem that a row on line 2 gets if the comma in `pair` may be inside a number.
fn doubting(pair: Str) -> List<Text> {
  [
    "line 2: If “{pair}” is one number, take out its comma. If not, put a space after it, or paste the cells from a spreadsheet.",
  ]
}

test "a row's number may run on into a part number that's digits" {
  headings = "Item,Part,Qty,Price"
  expect read("{headings}\n1,6204,5,12") == doubting("1,6204")
  expect read("{headings}\n{each("2,6204,5,12.50", "4, 6204, 5, 12")}") == ["5 × 6204"]
  expect read("{headings}\n3,BRG-204,5,12") == ["5 × BRG-204"]
}

test "between quotes or after a description, only what looks just like thousands is doubted" {
  expect read("Part,Qty,Note\nA,\"1\",\"500\"") == doubting("1,500")
  expect read("Part,Qty,Note\nA,1,\"500pcs\"") == ["1 × A"]
  headings = "Part,Description,Qty,Note"
  expect read("{headings}\nA,12,500,7") == doubting("12,500")
  expect read("{headings}\n{each("A,Seal 12,500,7", "A,12,500,spare")}") == ["500 × A"]
}

test "no comma is doubted where semicolons separate the cells" {
  expect read("Part;Qty;Price\nA;1;500\nA;5;12,50\nA;1,500;2")
    == ["1 × A", "5 × A", "line 4: “1,500” has to be a whole number, in digits alone."]
}

test "the three rows that README.md warns of are read as written" {
  expect read("Part,Qty,Note\nA,1,500.00") == ["1 × A"]
  expect read("Part,Description,Qty,Note\nA,Washer, 8,5") == ["8 × A"]
  expect read("BRG 204") == ["204 × BRG"]
}

test "a row is never dropped or misread without a problem" {
  text = each(
    "PN-100, 5 pcs",
    "BRG 204\t",
    "BRG 204,",
    "A 1,500 ",
    "A 1,500,",
    "Part,Qty,Note\nA,1,500,",
    "Qty,Part\n1,500,",
    "Qty,Size,Part,Note\n1,\",3/4\",spare",
    "Part\tQty\tNote\nA\t1\t\"\nB\t2\t\"",
    "Part\tQty\t\"Size\nA\t1\t3/4\"",
    "Size\tPart\tQty\t\"Note\n3/4\"\tA\t1\t",
    "Size\tNote\tPart\tQty\n\"\t\"\t\t\"\t3/4\"\t5",
    "Part,Qty,Part,Qty\nA,1,B,2",
    "Part,Qty,Pieces\nA,2,200",
    "Part,Qty,Part No.,Quantity\nA,1,B,2",
  )
  expect read_lines(text).items.is_empty() and read_lines(text).problems.size == 1
}

test "headings that hide a row are a problem even if the next row hides one too" {
  text = "Size\tPart\tQty\t\"Note\n3/4\"\tA\t1\t\n\tB\t2\t\"\n3/4\"\tC\t3\t"
  expect read_lines(text).problems.map(it => it.line) == [1]
}

test "no column is chosen from two that could each be the quantity" {
  names: List<Text> = columns.quantity_column.headings
  (first, second) = (names[each(0..names.size)], names[each(0..names.size)])
  text = each(
    "Part,{first},{second}\nA,1,2",
    "{first}\tNote\tPart\t{second.upper_ascii()}.\n1\tspare\tA\t2",
  )
  expect read_lines(text).items.is_empty() and read_lines(text).problems.size == 1
}

// As a spreadsheet's cells are pasted.
fn with_tabs(text: Str) -> Text { text.replace(", ", "\t") }

test "a price isn't read as the pack size, and the editor is told which heading to write" {
  text = each(
    "Part, Description, Pack $, Pack qty\nRIV-4, Rivet, 12, 500",
    "Part, Description, Pack $\nRIV-4, Rivet, 12",
  )
  pasted = read_parts(with_tabs(text))
  expect pasted.items.is_empty()
  expect pasted.problems.map(it => (it.line, copy it.message))
    == [(1, "Write the heading Pack size over the column that has a pack size.")]
}

test "a vague heading isn't read beside a column that would be ignored" {
  expect read(with_tabs("Part, Pcs, Order qty\nWSH-M8, 200, 5"))
    == ["line 1: Write the heading Qty over the column that has a quantity."]
  expect read(with_tabs("Number, Item, Qty\n1, WSH-M8, 5"))
    == ["line 1: Write the heading Part over the column that has a part number."]
  expect read(with_tabs("\nSKU, , Pieces\n1, WSH-M8, 5")) == [
    "line 2: Write the heading Part over the column that has a part number, and Qty over the column that has a quantity.",
  ]
  expect read_sheet("Old part,New part,Pcs,Per kit\nA,B,200,5")
    == ["line 1: Write the heading Qty over the column that has a quantity."]
}

test "Part is read beside SKU, and a vague heading is read if nothing else could be meant" {
  expect read_parts(with_tabs("Part, SKU, Description, Pack size\nPMP-1, 99812, Pump, 1")).items
    == [NewPart { number: "PMP-1", description: "Pump", pack_size: 1 }]
  expect read_parts(with_tabs("Number, Description, Pack\nRIV-4, Rivet, 500")).items
    == [NewPart { number: "RIV-4", description: "Rivet", pack_size: 500 }]
  text = each(
    "SKU, Pcs\nWSH-M8, 5",
    "SKU, Description, Qty\nWSH-M8, Washer, 5",
    "Item, Part number, Qty\n1, WSH-M8, 5",
    "Part #, Qty, Price\nWSH-M8, 5, 12",
    ", SKU, Pcs, \n, WSH-M8, 5, ",
  )
  expect read(with_tabs(text)) == ["5 × WSH-M8"]
}

test "a first row whose part is named like a heading is still a row" {
  expect read(each("PN,5", "pn 5")) == ["5 × PN"]
  expect read_parts("PACK,Name,10").items
    == [NewPart { number: "PACK", description: "Name", pack_size: 10 }]
}

test "a note may have a line break, or another sheet's separator" {
  expect read(each("Part,Note,Qty\nA,\"big\nred\",1", "Part,Qty,Note\nA,1,big\tred")) == ["1 × A"]
  expect read("Part,Qty,\"Shelf\nmark\",Note\nA,1,,") == ["1 × A"]
}

test "parts are read with their descriptions and pack sizes" {
  bolt = NewPart { number: "B-1", description: "Bolt, long", pack_size: 50 }
  text = each("b-1,\"Bolt, long\",50", "Pack size\tSKU\tName\n50\tb-1\tBolt, long")
  expect read_parts(text).items == [bolt]
  expect read_parts(each("B-1,Bolt, long,50", "B-1,,50", "B-1,Bolt,0", "B-1 50")).problems.size == 1
}

test "any text can be pasted" (text: Text) {
  _ = (read_lines(text), read_parts(text), read_notices(text))
}

// ## Drawn sheets
// Each cell is given with what it should be read as, or none if it makes its row a problem.

table NumberCell | text: Str   | read: Str? {
  plain          | "A-1"       | "A-1"
  spaced         | " brg  204" | "BRG 204"
  digits         | "500"       | "500"
  like_a_heading | "PN-100"    | "PN-100"
  with_comma     | "A,B"       | none
  inches         | "3/4\""     | none
  blank          | ""          | none
}

table QuantityCell | text: Str | read: Int? {
  one              | "1"       | 1
  padded           | " 012 "   | 12
  hundreds         | "500 "    | 500
  most             | "1000000" | 1_000_000
  too_many         | "1000001" | none
  zero             | "0"       | none
  thousands        | "1,500"   | none
  with_unit        | "5 pcs"   | none
  blank            | ""        | none
}

table Scrap  | text: Str {
  word       | "spare"
  number     | "7"
  space      | " "
  comma      | ","
  semicolon  | ";"
  bar        | "|"
  tab        | "\t"
  quote      | "\""
  line_break | "\n"
}

type Note = List<Scrap> where it.size <= 3

data DrawnRow { number: NumberCell, quantity: QuantityCell, notes: [Note; 2], has_gap_above: Bool }

type Rows = List<DrawnRow> where it.size <= 6

// The digits stand for the notes. Only the first has no headings.
table Layout    | columns: Str {
  bare          | "pq"
  headed        | "qp"
  notes_last    | "pq01"
  notes_between | "q0p1"
  notes_first   | "01pq"
}

table Mark  | text: Str {
  comma     | ","
  semicolon | ";"
  tab       | "\t"
}

// A spreadsheet's clipboard leaves a cell's quotes bare, and a person leaves its separators bare.
type Quoting = where_needed | always | bare_quotes | bare_separators

// The heading of a column of notes.
table Heading | text: Str {
  plain       | "Note"
  inches      | "Size \""
  open_quote  | "\"Size"
  two_lines   | "Shelf\nmark"
}

data Sheet {
  layout: Layout,
  mark: Mark,
  quoting: Quoting,
  has_crlf: Bool,
  headings: [Heading; 2],
  rows: Rows,
}

fn Sheet.cells(self, row: DrawnRow) -> List<Text> {
  @layout.columns.bytes.map(column => match column {
    'p' => Text(row.number.text)
    'q' => Text(row.quantity.text)
    else => row.notes[column - '0'].map(it => it.text).join("")
  })
}

fn Sheet.line(self, cells: [Text]) -> Text {
  written = cells.map(cell => {
    is_quoted = cell.has('\n') or match @quoting {
      :where_needed => cell.contains(@mark.text) or cell.has('"')
      :always => true
      :bare_quotes => cell.contains(@mark.text)
      :bare_separators => cell.has('"')
    }

    if is_quoted { "\"{cell.replace("\"", "\"\"")}\"" } else { copy cell }
  })

  written.join(@mark.text) + if @has_crlf { "\r\n" } else { "\n" }
}

// The text, and each row that isn't blank with the line that it begins on.
fn Sheet.write(self) -> (Text, List<(Int, DrawnRow)>) {
  headings = @layout.columns.bytes.map(column => match column {
    'p' => Text("Part No.")
    'q' => Text("Qty")
    else => Text(@headings[column - '0'].text)
  })

  var text = if @layout is :bare { "" } else { @line(headings) }, placed = List<(Int, DrawnRow)>()
  for row in @rows {
    if row.has_gap_above { text.add("\n") }
    if not @cells(row).join("").is_blank() {
      placed.push((text.bytes.count(c => c == '\n') + 1, copy row))
    }

    text.add(@line(@cells(row)))
  }

  (text, placed)
}

fn DrawnRow.meaning(self) -> TypedLine? {
  TypedLine { number: try @number.read, quantity: try @quantity.read }
}

// "BRG 204,500" could have a thousands mark, and a cell of several lines could be several rows.
fn Sheet.is_unclear(self, row: DrawnRow) -> Bool {
  (@layout is :bare and @mark is :comma and row.number is :spaced and row.quantity is :hundreds)
    or @cells(row).any(cell => cell.has('\n') and cell.contains(@mark.text))
    or (@mark is :comma and @has_thousands_with_note(row))
}

// As in "A,1,777" or "1,7,500,spare", either of which might have left off its last note.
fn Sheet.has_thousands_with_note(self, row: DrawnRow) -> Bool {
  notes = row.notes.map(note => note.map(it => it.text).join(""))
  joins_quantity = row.quantity is :one and notes[0] == "777"
  joins_number = row.number is :digits and notes[0].trim_start() is "7" | "77" | "777"
  match @layout {
    :notes_last => joins_quantity
    :notes_between => (joins_quantity or joins_number) and not notes[1].is_blank()
    else => false
  }
}

test "each row of a sheet becomes its own line, or a problem at its own place" (drawn: Sheet) {
  quoting: Quoting = if drawn.quoting is :always { :always } else { :where_needed }
  sheet = Sheet { ..drawn, quoting, headings: [:plain, :plain] }

  (text, rows) = sheet.write()
  var items = List<TypedLine>(), problems = List<Int>()
  for (line, row) in rows {
    if row.meaning() is some(item) and not sheet.is_unclear(row) {
      items.push(item)
    } else {
      problems.push(line)
    }
  }

  pasted = read_lines(text)
  expect pasted.items == items and pasted.problems.map(it => it.line) == problems
}

// Text is only saved if it has no problems, so a user would take out each row that's reported, or
// put the headings right.
test "however a sheet is written, a row that isn't reported is saved as it was meant" (
  drawn: Sheet,
) {
  var sheet = copy drawn
  loop {
    (text, rows) = sheet.write()
    pasted = read_lines(text)
    problem = pasted.problems.first() else {
      meant = rows.filter(((_, row)) => not (row.number is :blank and row.quantity is :blank))
      expect pasted.items.map(it => some(copy it)) == meant.map(((_, row)) => row.meaning())
      return
    }

    if rows.all(((line, _)) => problem.line < line) and sheet.headings != [:plain, :plain] {
      sheet.headings = [:plain, :plain]
      continue
    }

    at = rows.find_last_where(((line, _)) => line <= problem.line) else 0
    sheet.rows = (rows[..at] + rows[at + 1..]).map(((_, row)) => copy row)
  }
}

// ## One row, with its columns in drawn places

data OneRow { headings: List<Text> = [], cells: List<Text> = [] }

// Any `place` will do, since it wraps round.
fn OneRow.add_column(edit self, place: Int, heading: Str, cell: Str) {
  at = place % (@headings.size + 1)
  @headings.insert(at, heading)
  @cells.insert(at, cell)
}

// A person leaves off the blank cells at the end of a row.
fn OneRow.typed_cells(self) -> [Text] {
  @cells[..@cells.find_last_where(cell => not cell.is_empty()).map(last => last + 1) else 0]
}

fn OneRow.text(self, gap: Str = ",") -> Text { "{@headings.join(",")}\n{@typed_cells().join(gap)}" }

// ## Rows that are typed by hand
// Commas mark thousands as well as cells, and the blank notes at the end of a row are left off.

type Filling = number | count | description | price | note

table Unit | text: Str {
  bare     | ""
  spaced   | " pcs"
  joined   | "ea"
  kanji    | "個"
  feet     | "'"
}

table Money | before: Str | after: Str {
  bare      | ""          | ""
  dollars   | "$"         | ""
  named     | "EUR "      | ""
  cents     | ""          | ",50"
  euros     | ""          | ",5 €"
}

data TypedRow { count: PackSize, unit: Unit, price: Quantity, money: Money, has_spaces: Bool }

// `extras` go in among the columns that are needed, each at the place that's given with it.
fn typed_text(needed: [Filling], extras: [(Filling, u8)], typed: TypedRow) -> Text {
  placed = List.filled_by(needed.size, i => (needed[i], i))
    + extras.filter(it => it.0 is :price | :note).map(it => (it.0, Int(it.1)))
  var row = OneRow {}
  for (filling, place) in placed {
    (heading, cell): (Text, Text) = match filling {
      :number => ("Part", "A")
      :count => (
        if needed.has(:description) { "Pack size" } else { "Qty" },
        "{typed.count.with_commas()}{typed.unit.text}",
      )
      :description => ("description", "Bolt")
      :price => ("price", "{typed.money.before}{typed.price.with_commas()}{typed.money.after}")
      :note => ("note", "")
    }

    row.add_column(place, heading, cell)
  }

  row.text(gap: if typed.has_spaces { ", " } else { "," })
}

test "a typed quantity or pack size is read as it was meant, or else is a problem" (
  extras: [(Filling, u8); 3],
  row: TypedRow,
  is_count_first: Bool,
) {
  needed: List<Filling> = if is_count_first { [:count, :number] } else { [:number, :count] }
  lines = read_lines(typed_text(needed, extras, row))
  expect lines.items.size + lines.problems.size == 1
  expect lines.items.all(it => it.quantity == row.count)

  parts = read_parts(typed_text(needed + [:description], extras, row))
  expect parts.items.size + parts.problems.size == 1
  expect parts.items.all(it => it.pack_size == row.count)

  // Other prices can move the cells that come after the count, as README.md warns.
  if row.money is :bare or not is_count_first {
    expect lines.items.all(it => it.number == "A") and parts.items.all(it => it.number == "A")
  }

  if row.money is :bare { expect parts.items.all(it => it.description == "Bolt") }
}

// ## Every way to read a row's commas
// A slow model of README.md's rule, which calls none of the code that it checks.

table Import | headings: Str {
  list       | "Part,Qty"
  parts      | "Part,Description,Pack size"
  notices    | "Old part,New part,Qty"
}

table Extra   | heading: Str {
  price       | "Price"
  note        | "Note"
  description | "Description"
}

table Scribble | text: Str {
  blank        | ""
  word         | "spare"
  five         | "5"
  twelve       | "12"
  hundreds     | "200"
  dollars      | "$1"
  with_unit    | "500pcs"
  spaced_unit  | "5 pcs"
  decimal      | "125.50"
  euros        | "30€"
  after_space  | " 7"
  quoted       | "\"12\""
  thousands    | "\"1,500\""
}

// A column goes in at `place`. If it's needed, `choice` picks a cell that suits it.
data Placing { place: u8, choice: u8, extra: Extra, scribble: Scribble }

fn is_count(heading: Str) -> Bool { heading is "Qty" | "Pack size" }

// A row that would be read if every comma were a separator.
fn drawn_row(needed: [Text], placings: [Placing]) -> OneRow {
  var row = OneRow {}
  for i, it in placings {
    heading: Text = needed.get(i) else it.extra.heading
    if heading == "Description" and row.headings.has(heading) { continue }
    choices = if is_count(heading) { ["1", "5", "200"] } else { ["A", "B 20", "608"] }
    cell = if i < needed.size { choices[it.choice % 3] } else { it.scribble.text }
    row.add_column(it.place, heading, cell)
  }

  row
}

// The row's cells, for each choice of the commas that are inside numbers.
fn readings(headings: [Text], cells: [Text]) -> List<List<Text>> {
  [first, second, ..] = cells else return [copy cells]
  apart = readings(headings[1..], cells[1..]).map(rest => [copy first] + rest)
  is_between_digits =
    first.bytes.last()?.is_digit() == true and second.bytes.first()?.is_digit() == true
  if not is_between_digits or headings[0] is "Part" | "Old part" | "New part" | "Description" {
    return apart
  }

  apart + readings(headings, ["{first},{second}"] + cells[2..])
}

fn meant_count(cell: Str) -> Int? {
  groups = (cell.strip_suffix("pcs") else cell).replace("\"", "")
    .trim()
    .split(',')
    .list()
    .map(it => Text(it))
  if groups.size > 1 and (groups[0].size > 3 or groups[1..].any(it => it.size != 3)) { return none }
  groups.join("").parse_digits(10)
}

test "a row is a problem if its commas could give another count, and otherwise is read" (
  kind: Import,
  placings: [Placing; 7],
) {
  needed = kind.headings.split(',').list().map(it => Text(it))
  row = drawn_row(needed, placings)
  (headings, cells, text) = (row.headings, row.typed_cells(), row.text())
  (counts, problems) = match kind {
    :list => (read_lines(text).items.map(it => Int(it.quantity)), read_lines(text).problems)
    :parts => (read_parts(text).items.map(it => Int(it.pack_size)), read_parts(text).problems)
    :notices => (
      read_notices(text).items.filter_map(it => it.replacement.map(new => Int(new.quantity))),
      read_notices(text).problems,
    )
  }

  count_at = headings.find_where(it => is_count(it)) else panic("each import has a count")
  last_needed = headings.find_last_where(it => needed.has(it)) else count_at
  others = readings(headings, cells)
    .filter(it => it.size > last_needed)
    .filter_map(it => meant_count(it[count_at]))
    .filter(it => it != meant_count(cells[count_at]))
  if not others.is_empty() {
    expect counts.is_empty() and problems.map(it => it.line) == [2]
  } else if problems.is_empty() {
    expect counts.map(it => "{it}") == [copy cells[count_at]]
  } else {
    // These two are refused by other rules, which the tests above cover.
    looks_like_thousands = any i in 1..cells.size {
      cells[i] is "200" | "608" and meant_count(cells[i - 1]) is not none
    }

    is_short_with_quoted_comma = cells.size < headings.size and cells.any(it => it.has(','))
    expect looks_like_thousands or is_short_with_quoted_comma
  }
}

// ## Rows that have only a space
// Another row, anywhere in the text, and whether it has a comma, a tab, a semicolon or a bar.
table OtherRow | text: Str   | has_separator: Bool {
  spaced       | "A-1  3"    | false
  blank        | " "         | false
  unreadable   | "see below" | false
  comma        | "A-1,3"     | true
  tab          | "A-1\t3"    | true
  semicolon    | "A-1;3"     | true
  bar          | "A-1|3"     | true
  empty_cells  | "\t"        | true
  quoted       | "\"A;1 3\"" | true
  headings     | "Part,Qty"  | true
}

// The gap can put a row past those from which the separator is guessed.
test "a space sets off a quantity just when no row of the text has a separator" (
  above: List<OtherRow>,
  below: List<OtherRow>,
  gap: u8,
) {
  rows = above.map(it => it.text) + ["BRG 204"] + List.filled(gap, "B 1") + below.map(it => it.text)
  pasted = read_lines(rows.join("\n"))
  is_refused = (above + below).any(it => it.has_separator)
  expect pasted.problems.any(it => it.line == above.size + 1) == is_refused
  expect pasted.items.has(TypedLine { number: "BRG", quantity: 204 }) == not is_refused
}

// ## A maker's sheet

// Each row that was read, and then each problem.
fn read_sheet(text: Str) -> List<Text> {
  pasted = read_notices(text)
  pasted.items.map(it => {
    by = it.replacement.map(new => "{new.quantity} × {new.number}") else "nothing"
    "{it.line}: {it.old_part} [{it.description else ""}] by {by} [{it.reason else ""}]"
  }) + pasted.problems.map(it => "line {it.line}: {it.message}")
}

const all_headings = "Old part,Description,New part,Qty,Reason"

test "a maker's sheet is read by its headings, in any order, and other columns are ignored" {
  text = each(
    "{all_headings}\nkit-1,Pump kit,brg 204,2,Unpacked\n\nSW-3,,,0,",
    "\u{feff}REASON;Qty.;Name;Old Part;description;New part\nUnpacked;2;x;KIT-1;Pump kit;BRG 204\n\n;0;;SW-3",
    "New part\tQty\tOld part\tPrice\tDescription\tReason\nBRG 204\t2\tKIT-1\t1,5\tPump kit\tUnpacked\n\t\n\t0\tSW-3\t\t\t",
  )
  expect read_sheet(text)
    == ["2: KIT-1 [Pump kit] by 2 × BRG 204 [Unpacked]", "4: SW-3 [] by nothing []"]
  expect read_sheet("Old part,Qty,New part\nA,1000,B\nC,0")
    == ["2: A [] by 1000 × B []", "3: C [] by nothing []"]
}

test "a maker's sheet needs its three headings" {
  text = each("A,B,1", "Old part,Qty\nA,0", "Part,New part,Qty\nA,B,1", "Old part,New part\nA,B")
  expect read_sheet("\n{text}")
    == ["line 2: The first row needs the headings Old part, New part and Qty."]
}

test "a row of a maker's sheet that's doubtful or over a limit is a problem" {
  text = each(
    "{all_headings}\nA-1,Old,,1,",
    "{all_headings}\nA-1,Old,ORG-20,0,",
    "{all_headings}\nA-1,Old,,,",
    "{all_headings}\nA-1,Old,ORG-20,,Worn",
    "{all_headings}\n,Old,ORG-20,1,",
    "{all_headings}\nA-1,Old,ORG-20,1,000",
    "{all_headings}\nA-1,Old,ORG-20,1001,",
    "{all_headings}\nA-1,Old,ORG-20,1,Worn, and costly",
    "{all_headings}\nA-1,{"x".repeat(121)},ORG-20,1,",
    "{all_headings}\nA-1,Old,ORG-20,1,{"x".repeat(501)}",
    "Old part,Qty,New part,Description\nA,1,000,B",
    "Old part,New part,Qty,Price,Reason\nA,B,1,1,200",
    "Old part,Description,New part,Description,Qty\nA,Bolt,B,Stud,1",
  )
  pasted = read_notices(text)
  expect pasted.items.is_empty() and pasted.problems.map(it => it.line) == [2]
}

test "part numbers that are digits aren't taken for thousands" {
  expect read_sheet("Old part,New part,Qty,Reason\n607,608,100,2027 price book")
    == ["2: 607 [] by 100 × 608 [2027 price book]"]
}

// The row has no description or reason, and its blank cells at the end are left off.
test "a typed row of a maker's sheet is read as it was meant, or else is a problem" (
  places: [u8; 6],
  quantity: Ratio,
  price: Quantity,
) {
  all: List<(Text, Text)> = [
    ("Old part", "A"),
    ("New part", "B"),
    ("Qty", quantity.with_commas()),
    ("Description", ""),
    ("Reason", ""),
    ("Price", price.with_commas()),
  ]
  var row = OneRow {}
  for i, (heading, cell) in all { row.add_column(places[i], heading, cell) }
  text = row.text()
  read = read_sheet(text)

  // A price of three digits just after the quantity could be the end of that.
  is_doubtful = max(quantity, price) >= 1000 or (price >= 100 and text.contains("Qty,Price"))
  expect read == ["2: A [] by {quantity} × B []"]
    or (is_doubtful and read.size == 1 and read[0].starts_with("line 2"))
}

// ## Drawn headings
// A plain model of README.md's rule. Each column's cell is different, so it shows which was read.

type Topic = part | count | pack | description | other

// Of two plain headings for a part, the earlier here is read.
table Title    | text: Str     | topic: Topic | is_vague: Bool {
  part_number  | "Part No."    | :part        | false
  part         | "part #"      | :part        | false
  sku          | "SKU"         | :part        | true
  number       | "Number"      | :part        | true
  qty          | "Qty"         | :count       | false
  pcs          | "Pcs."        | :count       | true
  pieces       | "PIECES"      | :count       | true
  pack_size    | "Pack size"   | :pack        | false
  pack         | "Pack"        | :pack        | true
  description  | "Description" | :description | false
  item         | "Item"        | :other       | false
  order_qty    | "Order qty"   | :other       | false
  pack_dollars | "Pack $"      | :other       | false
  qty_euros    | "Qty (€)"     | :other       | false
  part_rupees  | "₹/part"      | :other       | false
  kanji        | "数量"        | :other       | false
  blank        | ""            | :other       | false
}

type Titles = List<Title> where it.size <= 3

// The headings that have to be written, or else the position of each topic's column. If neither is
// given, two columns could hold one topic.
fn columns_meant(titles: [Title], topics: [(Topic, Text)]) -> (List<Text>, List<Int>) {
  best = topics.map(((topic, _)) => titles.filter(it => it.topic == topic).min_by(it => Int(it)))
  ignored = titles.count(it => it.topic is not :description)
    - best.count(it => it is some(title) and title.topic is not :description)
  var to_write = List<Text>(), positions = List<Int>()
  for i, (topic, plain) in topics {
    if best[i] is some(title) and not (title.is_vague and ignored > 0) {
      rivals = titles.count(it => it == title or (topic is :count and it.topic is :count))
      if rivals == 1 and titles.find(title) is some(at) { positions.push(at) }
    } else {
      to_write.push(plain)
    }
  }

  (to_write, if positions.size == topics.size { positions } else { [] })
}

test "a column is read just when its heading is plain, or nothing else could be meant" (
  is_list: Bool,
  choices: [u8; 3],
  others: Titles,
  turn: u8,
  mark: Mark,
) {
  topics: List<(Topic, Text)> = if is_list {
    [(:part, "Part"), (:count, "Qty")]
  } else {
    [(:part, "Part"), (:description, "Description"), (:pack, "Pack size")]
  }

  // Most topics get a heading, or else few sheets would be read.
  var drawn: List<Title> = copy others
  for i, (topic, _) in topics {
    fitting = Title.all.filter(it => it.topic == topic)
    if choices[i] % 16 < 15 { drawn.push(fitting[Int(choices[i]) % fitting.size]) }
  }

  if drawn.all(it => topics.all(((topic, _)) => it.topic != topic)) { return }
  titles = drawn[Int(turn) % drawn.size..] + drawn[..Int(turn) % drawn.size]
  gap = "{mark.text} "
  text =
    "{titles.map(it => it.text).join(gap)}\n{List.filled_by(titles.size, i => "{i + 1}").join(gap)}"
  (lines, parts) = (read_lines(text), read_parts(text))
  (cells, problems) = if is_list {
    (lines.items.map(it => "{it.number} {it.quantity}"), lines.problems)
  } else {
    (parts.items.map(it => "{it.number} {it.description} {it.pack_size}"), parts.problems)
  }

  (to_write, positions) = columns_meant(titles, topics)
  if not positions.is_empty() {
    expect problems.is_empty() and cells == [positions.map(at => "{at + 1}").join(" ")]
    return
  }

  expect cells.is_empty() and problems.size == 1
  expect topics.map(it => it.1).filter(it => problems[0].message.contains(" {it} over")) == to_write
}
