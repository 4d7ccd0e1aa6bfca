import ../share/values { TypedReplacement }
import ./state { State }

// Rows under the headings Old part,Description,New part,Qty,Reason, which are on line 1.
pub fn sheet_of(rows: [Str], reason: Reason? = "2027 price book") -> Sheet {
  read = List.filled_by(rows.size, i => {
    [old_part, description, number, count, why] =
      rows[i].split(',').list() else panic("a row has five cells")
    quantity = count.to_int() else panic("a row has a quantity")
    SheetRow {
      line: i + 2,
      old_part,
      description: Description.of(description),
      replacement: if quantity == 0 { none } else { TypedReplacement { number, quantity } },
      reason: Reason.of(why),
    }
  })

  Sheet { rows: read, reason }
}

pub fn first_rows() -> List<Str> {
  [
    "KIT-1,Pump kit,BRG-204,2,No longer packed",
    "BRG-204,Open bearing,BRG-6204,1,",
    "SW-3,Mercury switch,,0,Banned",
    "kit-1,,ORG-20,3,",
  ]
}

// A line of text for each thing in a plan.
pub fn plan_texts(plan: Plan) -> List<Text> {
  plan.problems.map(it => "line {it.lines.map(line => "{line}").join(" ")}: {it.message}")
    + plan.entries.map(it => "enter {it.number}: {it.description}")
    + plan.notices.map(it => {
      by = it.status.replacements().map(new => "{new.quantity} × {new.number}").join(" + ")
      "{it.number} → [{by}] {it.reason}{it.overrules.map(id => ", over {id}") else ""}"
    })
    + plan.passed_over.map(it => "pass over {it.number}, as in {it.notice_id}")
}

// The catalog also has BRG-6204, ORG-20 and A to D. Each link is a notice, for one of the new part.
fn planned(sheet: Sheet, links: [(Text, Text)] = []) -> List<Text> {
  var db = State {}
  for number in ["BRG-6204", "ORG-20", "A", "B", "C", "D"] {
    db.parts.put(number, Part { description: "A part", pack_size: 10 })
  }

  for (old_number, number) in links {
    state.force_notice(edit db, old_number, :replaced([Replacement { number, quantity: 1 }]))
  }

  plan_texts(plan_for(db.parts, sheet))
}

fn problems_in(rows: [Str], links: [(Text, Text)] = []) -> List<Text> {
  planned(sheet_of(rows), links).filter(it => it.starts_with("line"))
}

test "all of an old part's rows make one notice, and the parts that aren't there are entered" {
  expect planned(sheet_of(first_rows() + ["A,Renamed,kit-1,1,"])) == [
    "enter KIT-1: Pump kit",
    "enter BRG-204: Open bearing",
    "enter SW-3: Mercury switch",
    "KIT-1 → [2 × BRG-204 + 3 × ORG-20] No longer packed",
    "BRG-204 → [1 × BRG-6204] 2027 price book",
    "SW-3 → [] Banned",
    "A → [1 × KIT-1] 2027 price book",
  ]
  expect planned(sheet_of([])).is_empty()
}

test "each mistake in a sheet is a problem at its own line" {
  (row, message) = each(
    ("A-1,,ORG-20,1,", "A-1 isn't in the catalog, so it needs a description."),
    ("A-1,Old,NOPE,1,", "NOPE isn't in the catalog. Enter it as a part first."),
    ("KIT-1,,org-20,1,", "ORG-20 is listed twice for KIT-1, here and on line 5."),
    ("KIT-1,,BRG-6204,1,Too costly", "KIT-1 has two reasons, here and on line 2."),
    ("KIT-1,Kit,BRG-6204,1,", "KIT-1 has two descriptions, here and on line 2."),
    (
      "SW-3,,ORG-20,1,",
      "SW-3 is on line 4 too. A part that nothing replaces can only have one row.",
    ),
    ("SW-3,,,0,", "SW-3 is on line 4 too. A part that nothing replaces can only have one row."),
    ("KIT-1,,,0,", "KIT-1 is on line 2 too. A part that nothing replaces can only have one row."),
    ("A,,a,1,", "That would make a loop: A → A. Replacements run one way."),
  )
  expect problems_in(first_rows() + [row]) == ["line 6: {message}"]
}

test "a notice needs a reason from a row or from the sheet, but a part that's passed over doesn't" {
  rows = ["A,,B,1,", "B,,C,1,", "C,,D,1,", "C,,ORG-20,1,Split"]
  expect planned(sheet_of(rows, reason: none), [("A", "B")]) == [
    "line 3: B needs a reason. Give it one, or type one for the sheet.",
    "C → [1 × D + 1 × ORG-20] Split",
    "pass over A, as in 1",
  ]
}

test "an old part may have 20 replacements, and no more" {
  count = each(20, 21, 30)
  rows = List.filled_by(count, i => "A,,N-{i},1,") + List.filled_by(count, i => "N-{i},Old,,0,")
  expect problems_in(rows.map(it => it[..]))
    == if count == 20 { [] } else { ["line 22: A can have up to 20 replacements."] }
}

test "loops are judged on the catalog as the whole sheet would leave it, and each is named" {
  links: List<(Text, Text)> = [("A", "B")]
  expect problems_in(["B,,A,1,"], links)
    == ["line 2: That would make a loop: B → A → B. Replacements run one way."]
  expect problems_in(each(["B,,A,1,", "A,,C,1,"], ["A,,C,1,", "B,,A,1,"]), links).is_empty()
  expect problems_in(["B,,A,1,", "A,,NOPE,1,"], links)
    == ["line 3: NOPE isn't in the catalog. Enter it as a part first."]
  expect problems_in(["X,Old,Y,1,", "B,,C,1,", "Y,Old,D,1,", "Y,,X,1,", "C,,A,1,"], links) == [
    "line 2 5: That would make a loop: X → Y → X. Replacements run one way.",
    "line 3 6: That would make a loop: B → C → A → B. Replacements run one way.",
  ]
}
