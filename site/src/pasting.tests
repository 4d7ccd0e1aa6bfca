// Each line that was read, and then each problem.
pub fn read(text: Str) -> List<Text> {
  pasted = read_lines(text)
  pasted.items.map(it => "{it.quantity} × {it.number}")
    + pasted.problems.map(it => "line {it.lines[0]}: {it.message}")
}

test "two columns are read, however they're separated" {
  text = each(
    "brg 204,12\nA-1,3",
    "BRG 204, 12\r\n\r\n A-1 , 3 \r\n",
    "BRG 204\t12\t\n\t\t\nA-1\t3\u{a0}\t",
    "\u{feff}BRG 204;12\nA-1;3",
    "\"BRG 204\",\"12\"\nA-1,3",
  )
  expect read(text) == ["12 × BRG 204", "3 × A-1"]
}

test "a row that's unclear is a problem, with its line's number" {
  expect read("A,1\n\nB\nC,0\n=D,1\nE,two") == [
    "1 × A",
    "line 3: Write a part number, a comma, a quantity.",
    "line 4: A quantity has to be from 1 to 1,000,000.",
    "line 5: “=D” isn't a part number.",
    "line 6: “two” has to be a whole number, in digits alone.",
  ]
  expect read("A,1\n\"B,2") == ["line 2: Here a quote isn't closed."]
}

test "a part number with a space isn't taken for a quantity among rows that have commas" {
  pasted = read_lines("BRG 204\nSEAL-20,3")
  expect pasted.problems.flat_map(it => it.lines) == [1]
    and pasted.items.map(it => it.number) == ["SEAL-20"]
  expect read("BRG-204 4\nSEAL-20   3") == ["4 × BRG-204", "3 × SEAL-20"]
}

test "a row is never dropped or misread without a problem" {
  text = each(
    "PN-100, 5 pcs",
    "BRG 204\t",
    "BRG 204,",
    "A 1,500 ",
    "A 1,500,",
    "Part,Qty,Note\nA,1,500,",
    "Qty,Part\n1,500,",
    "Qty,Size,Part,Note\n1,\",3/4\",spare",
    "Part\tQty\tNote\nA\t1\t\"\nB\t2\t\"",
    "Part\tQty\t\"Size\nA\t1\t3/4\"",
    "Size\tPart\tQty\t\"Note\n3/4\"\tA\t1\t",
    "Size\tNote\tPart\tQty\n\"\t\"\t\t\"\t3/4\"\t5",
    "Part,Qty,Part,Qty\nA,1,B,2",
    "Part,Qty,Pieces\nA,2,200",
    "Part,Qty,Part No.,Quantity\nA,1,B,2",
  )
  expect read_lines(text).items.is_empty() and read_lines(text).problems.size == 1
}

test "a note may have a line break, or another kind of separator" {
  expect read(each("Part,Note,Qty\nA,\"big\nred\",1", "Part,Qty,Note\nA,1,big\tred")) == ["1 × A"]
  expect read("Part,Qty,\"Shelf\nmark\",Note\nA,1,,") == ["1 × A"]
}

test "parts are read with their descriptions and pack sizes" {
  bolt = NewPart { number: "B-1", description: "Bolt, long", pack_size: 50 }
  text = each("b-1,\"Bolt, long\",50", "Pack size\tSKU\tName\n50\tb-1\tBolt, long")
  expect read_parts(text).items == [bolt]
  expect read_parts(each("B-1,Bolt, long,50", "B-1,,50", "B-1,Bolt,0", "B-1 50")).problems.size == 1
}

test "any text can be pasted" (text: Text) {
  _ = (read_lines(text), read_parts(text), read_notices(text))
}

// ## Rows that have only a space
// Another row, anywhere in the text, and whether it has a comma, a tab, a semicolon or a bar.
table OtherRow | text: Str   | has_separator: Bool {
  spaced       | "A-1  3"    | false
  blank        | " "         | false
  unreadable   | "see below" | false
  comma        | "A-1,3"     | true
  tab          | "A-1\t3"    | true
  semicolon    | "A-1;3"     | true
  bar          | "A-1|3"     | true
  empty_cells  | "\t"        | true
  quoted       | "\"A;1 3\"" | true
  headings     | "Part,Qty"  | true
}

// The gap can put a row past those from which the separator is guessed.
test "a space sets off a quantity just when no row of the text has a separator" (
  above: List<OtherRow>,
  below: List<OtherRow>,
  gap: u8,
) {
  rows = above.map(it => it.text) + ["BRG 204"] + List.filled(gap, "B 1") + below.map(it => it.text)
  pasted = read_lines(rows.join("\n"))
  is_refused = (above + below).any(it => it.has_separator)
  expect pasted.problems.any(it => it.lines == [above.size + 1]) == is_refused
  expect pasted.items.has(TypedLine { number: "BRG", quantity: 204 }) == not is_refused
}

// ## A maker's sheet

// Each row that was read, and then each problem.
pub fn read_sheet(text: Str) -> List<Text> {
  pasted = read_notices(text)
  pasted.items.map(it => {
    by = it.replacement.map(new => "{new.quantity} × {new.number}") else "nothing"
    "{it.line}: {it.old_part} [{it.description else ""}] by {by} [{it.reason else ""}]"
  }) + pasted.problems.map(it => "line {it.lines[0]}: {it.message}")
}

const all_headings = "Old part,Description,New part,Qty,Reason"

test "a maker's sheet is read by its headings, in any order, and other columns are ignored" {
  text = each(
    "{all_headings}\nkit-1,Pump kit,brg 204,2,Unpacked\n\nSW-3,,,0,",
    "\u{feff}REASON;Qty.;Name;Old Part;description;New part\nUnpacked;2;x;KIT-1;Pump kit;BRG 204\n\n;0;;SW-3",
    "New part\tQty\tOld part\tPrice\tDescription\tReason\nBRG 204\t2\tKIT-1\t1,5\tPump kit\tUnpacked\n\t\n\t0\tSW-3\t\t\t",
  )
  expect read_sheet(text)
    == ["2: KIT-1 [Pump kit] by 2 × BRG 204 [Unpacked]", "4: SW-3 [] by nothing []"]
  expect read_sheet("Old part,Qty,New part\nA,1000,B\nC,0")
    == ["2: A [] by 1000 × B []", "3: C [] by nothing []"]
}

test "a maker's sheet needs its three headings" {
  text = each("A,B,1", "Old part,Qty\nA,0", "Part,New part,Qty\nA,B,1", "Old part,New part\nA,B")
  expect read_sheet("\n{text}")
    == ["line 2: The first row needs the headings Old part, New part and Qty."]
}

test "a row of a maker's sheet that's doubtful or over a limit is a problem" {
  text = each(
    "{all_headings}\nA-1,Old,,1,",
    "{all_headings}\nA-1,Old,ORG-20,0,",
    "{all_headings}\nA-1,Old,,,",
    "{all_headings}\nA-1,Old,ORG-20,,Worn",
    "{all_headings}\n,Old,ORG-20,1,",
    "{all_headings}\nA-1,Old,ORG-20,1,000",
    "{all_headings}\nA-1,Old,ORG-20,1001,",
    "{all_headings}\nA-1,Old,ORG-20,1,Worn, and costly",
    "{all_headings}\nA-1,{"x".repeat(121)},ORG-20,1,",
    "{all_headings}\nA-1,Old,ORG-20,1,{"x".repeat(501)}",
    "Old part,Qty,New part,Description\nA,1,000,B",
    "Old part,New part,Qty,Price,Reason\nA,B,1,1,200",
    "Old part,Description,New part,Description,Qty\nA,Bolt,B,Stud,1",
  )
  pasted = read_notices(text)
  expect pasted.items.is_empty() and pasted.problems.flat_map(it => it.lines) == [2]
}
