// Each line that was read, and then each problem.
fn read(text: Str) -> List<Text> {
  pasted = read_lines(text)
  pasted.items.map(it => "{it.quantity} × {it.number}")
    + pasted.problems.map(it => "line {it.line}: {it.message}")
}

test "two columns are read, however they're separated" {
  text = each(
    "brg 204,12\nA-1,3",
    "BRG 204, 12\r\n\r\n A-1 , 3 \r\n",
    "BRG 204\t12\t\n\t\t\nA-1\t3\u{a0}\t",
    "\u{feff}BRG 204;12\nA-1;3",
    "BRG 204, 12\nA-1   3",
    "\"BRG 204\",\"12\"\nA-1,3",
  )
  expect read(text) == ["12 × BRG 204", "3 × A-1"]
}

test "headings say which of several columns to read" {
  expect read("Number\tQty.\tDescription\tPart No.\n1\t4\t1/2\" valve, brass\tVLV-12\n")
    == ["4 × VLV-12"]
  expect read("Part,Quantity,Note\nA,2\nB,3,spare") == ["2 × A", "3 × B"]
  expect read(each("Part,Qty\nBRG 204,100", "BRG 204, 100")) == ["100 × BRG 204"]
  expect read(each("", " \n", "Part,Quantity")).is_empty()
}

test "a row that's unclear is a problem, with its line's number" {
  expect read("A,1\n\nB\nC,0\n=D,1\nE,two") == [
    "1 × A",
    "line 3: Write a part number, a comma, a quantity.",
    "line 4: A quantity has to be from 1 to 1,000,000.",
    "line 5: “=D” isn't a part number.",
    "line 6: “two” has to be a whole number, in digits alone.",
  ]
  expect read("A,1\n\"B,2") == ["line 2: Here a quote isn't closed."]
}

test "a quantity with a comma or a point in it is never read as another number" {
  text = each(
    "A,1,500",
    "A\t1,500",
    "A;1.500",
    "A 1,500",
    "A 1 500",
    "A 1.5",
    "Part,Qty\nA,1,500",
    "A,-5",
    "A,1e3",
  )
  expect read_lines(text).items.is_empty() and read_lines(text).problems.size == 1
}

test "parts are read with their descriptions and pack sizes" {
  bolt = NewPart { number: "B-1", description: "Bolt, long", pack_size: 50 }
  text = each("b-1,\"Bolt, long\",50", "Pack size\tSKU\tName\n50\tb-1\tBolt, long")
  expect read_parts(text).items == [bolt]
  expect read_parts(each("B-1,Bolt, long,50", "B-1,,50", "B-1,Bolt,0", "B-1 50")).problems.size == 1
}

test "any text can be pasted" (text: Text) { _ = (read_lines(text), read_parts(text)) }
