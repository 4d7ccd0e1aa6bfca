import ../../../share/values { NewPart }
import ../pasting { read, read_lines, read_parts, read_sheet }
import ./rows { Mark }

test "headings say which of several columns to read" {
  expect read("Number\tQty.\tDescription\tPart No.\n1\t4\t1/2\" valve, brass\tVLV-12\n")
    == ["4 × VLV-12"]
  expect read("Part,Quantity,Note\nA,2\nB,3,spare") == ["2 × A", "3 × B"]
  expect read(each("Part,Qty\nBRG 204,100", "BRG 204, 100")) == ["100 × BRG 204"]
  expect read(each("", " \n", "Part,Quantity")).is_empty()
}

test "headings that hide a row are a problem even if the next row hides one too" {
  text = "Size\tPart\tQty\t\"Note\n3/4\"\tA\t1\t\n\tB\t2\t\"\n3/4\"\tC\t3\t"
  expect read_lines(text).problems.flat_map(it => it.lines) == [1]
}

test "no column is chosen from two that could each be the quantity" {
  names: List<Text> = columns.quantity_column.headings
  (first, second) = (names[each(0..names.size)], names[each(0..names.size)])
  text = each(
    "Part,{first},{second}\nA,1,2",
    "{first}\tNote\tPart\t{second.upper_ascii()}.\n1\tspare\tA\t2",
  )
  expect read_lines(text).items.is_empty() and read_lines(text).problems.size == 1
}

// As a spreadsheet's cells are pasted.
fn with_tabs(text: Str) -> Text { text.replace(", ", "\t") }

test "a price isn't read as the pack size, and the editor is told which heading to write" {
  text = each(
    "Part, Description, Pack $, Pack qty\nRIV-4, Rivet, 12, 500",
    "Part, Description, Pack $\nRIV-4, Rivet, 12",
  )
  pasted = read_parts(with_tabs(text))
  expect pasted.items.is_empty()
  expect pasted.problems.map(it => (it.lines[0], copy it.message))
    == [(1, "Write the heading Pack size over the column that has a pack size.")]
}

test "a vague heading isn't read beside a column that would be ignored" {
  expect read(with_tabs("Part, Pcs, Order qty\nWSH-M8, 200, 5"))
    == ["line 1: Write the heading Qty over the column that has a quantity."]
  expect read(with_tabs("Number, Item, Qty\n1, WSH-M8, 5"))
    == ["line 1: Write the heading Part over the column that has a part number."]
  expect read(with_tabs("\nSKU, , Pieces\n1, WSH-M8, 5")) == [
    "line 2: Write the heading Part over the column that has a part number, and Qty over the column that has a quantity.",
  ]
  expect read_sheet("Old part,New part,Pcs,Per kit\nA,B,200,5")
    == ["line 1: Write the heading Qty over the column that has a quantity."]
}

test "Part is read beside SKU, and a vague heading is read if nothing else could be meant" {
  expect read_parts(with_tabs("Part, SKU, Description, Pack size\nPMP-1, 99812, Pump, 1")).items
    == [NewPart { number: "PMP-1", description: "Pump", pack_size: 1 }]
  expect read_parts(with_tabs("Number, Description, Pack\nRIV-4, Rivet, 500")).items
    == [NewPart { number: "RIV-4", description: "Rivet", pack_size: 500 }]
  text = each(
    "SKU, Pcs\nWSH-M8, 5",
    "SKU, Description, Qty\nWSH-M8, Washer, 5",
    "Item, Part number, Qty\n1, WSH-M8, 5",
    "Part #, Qty, Price\nWSH-M8, 5, 12",
    ", SKU, Pcs, \n, WSH-M8, 5, ",
  )
  expect read(with_tabs(text)) == ["5 × WSH-M8"]
}

test "a first row whose part is named like a heading is still a row" {
  expect read(each("PN,5", "pn 5")) == ["5 × PN"]
  expect read_parts("PACK,Name,10").items
    == [NewPart { number: "PACK", description: "Name", pack_size: 10 }]
}

// ## Drawn headings
// A plain model of README.md's rule. Each column's cell is different, so it shows which was read.

type Topic = part | count | pack | description | other

// Of two plain headings for a part, the earlier here is read.
table Title    | text: Str     | topic: Topic | is_vague: Bool {
  part_number  | "Part No."    | :part        | false
  part         | "part #"      | :part        | false
  sku          | "SKU"         | :part        | true
  number       | "Number"      | :part        | true
  qty          | "Qty"         | :count       | false
  pcs          | "Pcs."        | :count       | true
  pieces       | "PIECES"      | :count       | true
  pack_size    | "Pack size"   | :pack        | false
  pack         | "Pack"        | :pack        | true
  description  | "Description" | :description | false
  item         | "Item"        | :other       | false
  order_qty    | "Order qty"   | :other       | false
  pack_dollars | "Pack $"      | :other       | false
  qty_euros    | "Qty (€)"     | :other       | false
  part_rupees  | "₹/part"      | :other       | false
  kanji        | "数量"        | :other       | false
  blank        | ""            | :other       | false
}

type Titles = List<Title> where it.size <= 3

// The headings that have to be written, or else the position of each topic's column. If neither is
// given, two columns could hold one topic.
fn columns_meant(titles: [Title], topics: [(Topic, Text)]) -> (List<Text>, List<Int>) {
  best = topics.map(((topic, _)) => titles.filter(it => it.topic == topic).min_by(it => Int(it)))
  ignored = titles.count(it => it.topic is not :description)
    - best.count(it => it is some(title) and title.topic is not :description)
  var to_write = List<Text>(), positions = List<Int>()
  for i, (topic, plain) in topics {
    if best[i] is some(title) and not (title.is_vague and ignored > 0) {
      rivals = titles.count(it => it == title or (topic is :count and it.topic is :count))
      if rivals == 1 and titles.find(title) is some(at) { positions.push(at) }
    } else {
      to_write.push(plain)
    }
  }

  (to_write, if positions.size == topics.size { positions } else { [] })
}

test "a column is read just when its heading is plain, or nothing else could be meant" (
  is_list: Bool,
  choices: [u8; 3],
  others: Titles,
  turn: u8,
  mark: Mark,
) {
  topics: List<(Topic, Text)> = if is_list {
    [(:part, "Part"), (:count, "Qty")]
  } else {
    [(:part, "Part"), (:description, "Description"), (:pack, "Pack size")]
  }

  // Most topics get a heading, or else few texts would be read.
  var drawn: List<Title> = copy others
  for i, (topic, _) in topics {
    fitting = Title.all.filter(it => it.topic == topic)
    if choices[i] % 16 < 15 { drawn.push(fitting[Int(choices[i]) % fitting.size]) }
  }

  if drawn.all(it => topics.all(((topic, _)) => it.topic != topic)) { return }
  titles = drawn[Int(turn) % drawn.size..] + drawn[..Int(turn) % drawn.size]
  gap = "{mark.text} "
  text =
    "{titles.map(it => it.text).join(gap)}\n{List.filled_by(titles.size, i => "{i + 1}").join(gap)}"
  (lines, parts) = (read_lines(text), read_parts(text))
  (cells, problems) = if is_list {
    (lines.items.map(it => "{it.number} {it.quantity}"), lines.problems)
  } else {
    (parts.items.map(it => "{it.number} {it.description} {it.pack_size}"), parts.problems)
  }

  (to_write, positions) = columns_meant(titles, topics)
  if not positions.is_empty() {
    expect problems.is_empty() and cells == [positions.map(at => "{at + 1}").join(" ")]
    return
  }

  expect cells.is_empty() and problems.size == 1
  expect topics.map(it => it.1).filter(it => problems[0].message.contains(" {it} over")) == to_write
}
