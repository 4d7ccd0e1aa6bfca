import ../../../share/values { PackSize, Quantity, Ratio }
import ../pasting { read, read_lines, read_notices, read_parts, read_sheet }

test "a quantity with a comma or a point in it is never read as another number" {
  text = each(
    "A,1,500",
    "A\t1,500",
    "A;1.500",
    "A 1,500",
    "A 1 500",
    "A 1.5",
    "Part,Qty\nA,1,500",
    "A,-5",
    "A,1e3",
  )
  expect read_lines(text).items.is_empty() and read_lines(text).problems.size == 1
}

test "a thousands mark is a problem even if the headings have room for another cell" {
  text = each(
    "Part,Qty,Note\nA,1,500",
    "Part,Qty,Note\nA,1,500 pcs",
    "Qty,Part,Note\n1,500,A",
    "Part,Price,Qty,Note\nA,1,200,5",
  )
  expect read_lines(text).items.is_empty() and read_lines(text).problems.size == 1
  expect read_parts("Part,Description,Pack size,Note\nA,Bolt,1,000").items.is_empty()
}

test "three digits after a comma are read if they can't be the end of a number that matters" {
  text = each(
    "Part,Qty,Note\nA,100, 500",
    "Part,Qty,Price\nA,100,250.00",
    "Part,Qty,Note,Bin,Row\nA,100,spare,1,500",
    "Part,Bin,Qty\nA,1,100",
    "Line,Qty,Part,Note\n1,100,A,spare",
    "Part\tQty\tPrice\nA\t100\t250",
  )
  expect read(text) == ["100 × A"]
  expect read("Part,Qty,Bin\n608,100,7") == ["100 × 608"]
}

test "a price's comma, or a thousands mark before a unit, doesn't change a quantity" {
  text = each(
    "Part,Price,Qty,Note\nSEAL-20-M,$1,200,5",
    "Part,Price,Qty,Note\nSEAL-20-M,EUR 1,200,5",
    "Part,Price,Qty,Note\nSEAL-20-M,12,50,5",
    "Part,Qty,Note\nWSH-M8,1,500pcs",
    "Part,Qty,Note\nFLT-10,2,000ea",
  )
  expect read_lines(text).items.is_empty()
    and read_lines(text).problems.flat_map(it => it.lines) == [2]
}

test "nor does either change a pack size, or a quantity on a maker's sheet" {
  parts = read_parts(
    each(
      "Part,Description,Price,Pack size,Note\nRIV-4,Rivet,$1,200,50",
      "Part,Description,Pack size,Note\nRIV-4,Rivet,1,000pcs",
    )
  )
  expect parts.items.is_empty() and parts.problems.flat_map(it => it.lines) == [2]
  notices = read_notices(
    each(
      "Old part,New part,Price,Qty,Reason\nFLT-10,WSH-M8,$1,200,5",
      "Old part,New part,Qty,Reason\nFLT-10,WSH-M8,1,500pcs",
      "Old part,Price,Qty,New part\nFLT-10,$1,200,0",
    )
  )
  expect notices.items.is_empty() and notices.problems.flat_map(it => it.lines) == [2]
}

test "a comma between digits is a separator if the row has no other whole quantity" {
  text = each(
    "Part,Price,Qty,Note\nSEAL-20-M,\"$1,200\",5,",
    "Part,Price,Qty,Note\nSEAL-20-M,12,5,urgent",
    "Part\tPrice\tQty\tNote\nSEAL-20-M\t$1,200\t5",
    "Part,Qty,Price\nSEAL-20-M,5,12",
    "Part,Qty,Price\nSEAL-20-M,5,12.50",
    "Part,Qty,Price\nSEAL-20-M,5,125.50",
    "Part,Description,Qty,Price\nSEAL-20-M,Seal 20,5,12",
    "Part,Price,Qty,Note\nSEAL-20-M,\"12\",5,7",
    "Part,Price,Qty,Note\nSEAL-20-M,12,5,5 pcs",
    "Part,Price,Qty,Note\nSEAL-20-M,12,5,2027-01-09",
    "Part,Weight,Qty,Price\nSEAL-20-M,12,5,30€",
  )
  expect read(text) == ["5 × SEAL-20-M"]
  expect read("Part,Qty,Price\nBRG-204,5,12") == ["5 × BRG-204"]
  expect read_sheet("Old part,Qty,New part\n607,1,608ZZ") == ["2: 607 [] by 1 × 608ZZ []"]
}

// The problem that a row on line 2 gets if the comma in `pair` may be inside a number.
fn doubting(pair: Str) -> List<Text> {
  [
    "line 2: If “{pair}” is one number, take out its comma. If not, put a space after it, or paste the cells from a spreadsheet.",
  ]
}

test "a row's number may run on into a part number that's digits" {
  headings = "Item,Part,Qty,Price"
  expect read("{headings}\n1,6204,5,12") == doubting("1,6204")
  expect read("{headings}\n{each("2,6204,5,12.50", "4, 6204, 5, 12")}") == ["5 × 6204"]
  expect read("{headings}\n3,BRG-204,5,12") == ["5 × BRG-204"]
}

test "between quotes or after a description, only what looks just like thousands is doubted" {
  expect read("Part,Qty,Note\nA,\"1\",\"500\"") == doubting("1,500")
  expect read("Part,Qty,Note\nA,1,\"500pcs\"") == ["1 × A"]
  headings = "Part,Description,Qty,Note"
  expect read("{headings}\nA,12,500,7") == doubting("12,500")
  expect read("{headings}\n{each("A,Seal 12,500,7", "A,12,500,spare")}") == ["500 × A"]
}

test "no comma is doubted where semicolons separate the cells" {
  expect read("Part;Qty;Price\nA;1;500\nA;5;12,50\nA;1,500;2")
    == ["1 × A", "5 × A", "line 4: “1,500” has to be a whole number, in digits alone."]
}

test "the rows that README.md warns of are read as written" {
  expect read("Part,Qty,Note\nA,1,500.00") == ["1 × A"]
  expect read("Part,Description,Qty,Note\nA,Washer, 8,5") == ["8 × A"]
  expect read("Qty,Price,Part,Note\n5,$1,200,A") == ["5 × 200"]
  expect read("BRG 204") == ["204 × BRG"]
}

test "part numbers that are digits aren't taken for thousands" {
  expect read_sheet("Old part,New part,Qty,Reason\n607,608,100,2027 price book")
    == ["2: 607 [] by 100 × 608 [2027 price book]"]
}

// ## One row, with its columns in drawn places

data OneRow { headings: List<Text> = [], cells: List<Text> = [] }

// Any `place` will do, since it wraps round.
fn OneRow.add_column(edit self, place: Int, heading: Str, cell: Str) {
  at = place % (@headings.size + 1)
  @headings.insert(at, heading)
  @cells.insert(at, cell)
}

// A person leaves off the blank cells at the end of a row.
fn OneRow.typed_cells(self) -> [Text] {
  @cells[..@cells.find_last_where(cell => not cell.is_empty()).map(last => last + 1) else 0]
}

fn OneRow.text(self, gap: Str = ",") -> Text { "{@headings.join(",")}\n{@typed_cells().join(gap)}" }

// ## Rows that are typed by hand
// Commas mark thousands as well as cells, and the blank notes at the end of a row are left off.

type Filling = number | count | description | price | note

table Unit | text: Str {
  bare     | ""
  spaced   | " pcs"
  joined   | "ea"
  kanji    | "個"
  feet     | "'"
}

table Money | before: Str | after: Str {
  bare      | ""          | ""
  dollars   | "$"         | ""
  named     | "EUR "      | ""
  cents     | ""          | ",50"
  euros     | ""          | ",5 €"
}

data TypedRow { count: PackSize, unit: Unit, price: Quantity, money: Money, has_spaces: Bool }

// `extras` go in among the columns that are needed, each at the place that's given with it.
fn typed_text(needed: [Filling], extras: [(Filling, u8)], typed: TypedRow) -> Text {
  placed = List.filled_by(needed.size, i => (needed[i], i))
    + extras.filter(it => it.0 is :price | :note).map(it => (it.0, Int(it.1)))
  var row = OneRow {}
  for (filling, place) in placed {
    (heading, cell): (Text, Text) = match filling {
      :number => ("Part", "A")
      :count => (
        if needed.has(:description) { "Pack size" } else { "Qty" },
        "{typed.count.with_commas()}{typed.unit.text}",
      )
      :description => ("description", "Bolt")
      :price => ("price", "{typed.money.before}{typed.price.with_commas()}{typed.money.after}")
      :note => ("note", "")
    }

    row.add_column(place, heading, cell)
  }

  row.text(gap: if typed.has_spaces { ", " } else { "," })
}

test "a typed quantity or pack size is read as it was meant, or else is a problem" (
  extras: [(Filling, u8); 3],
  row: TypedRow,
  is_count_first: Bool,
) {
  needed: List<Filling> = if is_count_first { [:count, :number] } else { [:number, :count] }
  lines = read_lines(typed_text(needed, extras, row))
  expect lines.items.size + lines.problems.size == 1
  expect lines.items.all(it => it.quantity == row.count)

  parts = read_parts(typed_text(needed + [:description], extras, row))
  expect parts.items.size + parts.problems.size == 1
  expect parts.items.all(it => it.pack_size == row.count)

  // Other prices can move the cells that come after the count, as README.md warns.
  if row.money is :bare or not is_count_first {
    expect lines.items.all(it => it.number == "A") and parts.items.all(it => it.number == "A")
  }

  if row.money is :bare { expect parts.items.all(it => it.description == "Bolt") }
}

// The row has no description or reason, and its blank cells at the end are left off.
test "a typed row of a maker's sheet is read as it was meant, or else is a problem" (
  places: [u8; 6],
  quantity: Ratio,
  price: Quantity,
) {
  all: List<(Text, Text)> = [
    ("Old part", "A"),
    ("New part", "B"),
    ("Qty", quantity.with_commas()),
    ("Description", ""),
    ("Reason", ""),
    ("Price", price.with_commas()),
  ]
  var row = OneRow {}
  for i, (heading, cell) in all { row.add_column(places[i], heading, cell) }
  text = row.text()
  read = read_sheet(text)

  // A price of three digits just after the quantity could be the end of that.
  is_doubtful = max(quantity, price) >= 1000 or (price >= 100 and text.contains("Qty,Price"))
  expect read == ["2: A [] by {quantity} × B []"]
    or (is_doubtful and read.size == 1 and read[0].starts_with("line 2"))
}

// ## Every way to read a row's commas
// A slow model of README.md's rule, which calls none of the code that it checks.

table Import | headings: Str {
  list       | "Part,Qty"
  parts      | "Part,Description,Pack size"
  notices    | "Old part,New part,Qty"
}

table Extra   | heading: Str {
  price       | "Price"
  note        | "Note"
  description | "Description"
}

table Scribble | text: Str {
  blank        | ""
  word         | "spare"
  five         | "5"
  twelve       | "12"
  hundreds     | "200"
  dollars      | "$1"
  with_unit    | "500pcs"
  spaced_unit  | "5 pcs"
  decimal      | "125.50"
  euros        | "30€"
  after_space  | " 7"
  quoted       | "\"12\""
  thousands    | "\"1,500\""
}

// A column goes in at `place`. If it's needed, `choice` picks a cell that suits it.
data Placing { place: u8, choice: u8, extra: Extra, scribble: Scribble }

fn is_count(heading: Str) -> Bool { heading is "Qty" | "Pack size" }

// A row that would be read if every comma were a separator.
fn drawn_row(needed: [Text], placings: [Placing]) -> OneRow {
  var row = OneRow {}
  for i, it in placings {
    heading: Text = needed.get(i) else it.extra.heading
    if heading == "Description" and row.headings.has(heading) { continue }
    choices = if is_count(heading) { ["1", "5", "200"] } else { ["A", "B 20", "608"] }
    cell = if i < needed.size { choices[it.choice % 3] } else { it.scribble.text }
    row.add_column(it.place, heading, cell)
  }

  row
}

// The row's cells, for each choice of the commas that are inside numbers.
fn readings(headings: [Text], cells: [Text]) -> List<List<Text>> {
  [first, second, ..] = cells else return [copy cells]
  apart = readings(headings[1..], cells[1..]).map(rest => [copy first] + rest)
  is_between_digits =
    first.bytes.last()?.is_digit() == true and second.bytes.first()?.is_digit() == true
  if not is_between_digits or headings[0] is "Part" | "Old part" | "New part" | "Description" {
    return apart
  }

  apart + readings(headings, ["{first},{second}"] + cells[2..])
}

fn meant_count(cell: Str) -> Int? {
  groups = (cell.strip_suffix("pcs") else cell).replace("\"", "")
    .trim()
    .split(',')
    .list()
    .map(it => Text(it))
  if groups.size > 1 and (groups[0].size > 3 or groups[1..].any(it => it.size != 3)) { return none }
  groups.join("").parse_digits(10)
}

test "a row is a problem if its commas could give another count, and otherwise is read" (
  kind: Import,
  placings: [Placing; 7],
) {
  needed = kind.headings.split(',').list().map(it => Text(it))
  row = drawn_row(needed, placings)
  (headings, cells, text) = (row.headings, row.typed_cells(), row.text())
  (counts, problems) = match kind {
    :list => (read_lines(text).items.map(it => Int(it.quantity)), read_lines(text).problems)
    :parts => (read_parts(text).items.map(it => Int(it.pack_size)), read_parts(text).problems)
    :notices => (
      read_notices(text).items.filter_map(it => it.replacement.map(new => Int(new.quantity))),
      read_notices(text).problems,
    )
  }

  count_at = headings.find_where(it => is_count(it)) else panic("each import has a count")
  last_needed = headings.find_last_where(it => needed.has(it)) else count_at
  others = readings(headings, cells)
    .filter(it => it.size > last_needed)
    .filter_map(it => meant_count(it[count_at]))
    .filter(it => it != meant_count(cells[count_at]))
  if not others.is_empty() {
    expect counts.is_empty() and problems.flat_map(it => it.lines) == [2]
  } else if problems.is_empty() {
    expect counts.map(it => "{it}") == [copy cells[count_at]]
  } else {
    // These two are refused by other rules, which the tests above cover.
    looks_like_thousands = any i in 1..cells.size {
      cells[i] is "200" | "608" and meant_count(cells[i - 1]) is not none
    }

    is_short_with_quoted_comma = cells.size < headings.size and cells.any(it => it.has(','))
    expect looks_like_thousands or is_short_with_quoted_comma
  }
}
