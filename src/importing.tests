import extra/data_table { Query }
import server/scenarios { TestClient }
import ./account { joined, signed_in }
import ./main { play }
import ./notices { declaring, replacing }
import ./parts { add_part }
import ./planning { first_rows, plan_texts, sheet_of }

with scenarios

// Enters the two parts that each of the ticket's cases begins with, and these others.
pub fn editor_with(others: [Str] = []) -> TestClient {
  admin = signed_in("admin")
  add_part(admin, "BRG-6204", 10, "Sealed bearing")
  add_part(admin, "ORG-20", 25, "O-ring")
  for number in others { add_part(admin, number) }
  admin
}

fn previewed(editor: TestClient, rows: [Str]) -> Preview {
  editor.send(Server.importing.preview(sheet_of(rows)))
}

// How many parts and notices there are.
pub fn catalog_size(client: TestClient) -> (Int, Int) {
  newest = client.send(Server.notices.newest(1)).notices.first()?.id else 0
  (client.send(Server.parts.browse(Query {})).total, newest)
}

test "a preview describes each part, and saves nothing" {
  play(() => {
    ed = editor_with()
    seen = previewed(ed, first_rows())
    expect seen.plan.notices.size == 3 and seen.plan.entries.size == 3
    expect seen.descriptions.map((number, text) => "{number}: {text}").sorted() == [
      "BRG-204: Open bearing",
      "BRG-6204: Sealed bearing",
      "KIT-1: Pump kit",
      "ORG-20: O-ring",
      "SW-3: Mercury switch",
    ]
    expect catalog_size(ed) == (2, 0)
  })
}

test "a preview has each notice that would be overruled, even one that brought its part back" {
  play(() => {
    ed = editor_with(["A", "B"])
    _ = ed.send(replacing("A", [("ORG-20", 2)]))
    _ = ed.send(declaring("B", :current, seen: ed.send(declaring("B", :discontinued))))
    seen = previewed(ed, ["B,,,0,", "A,,ORG-20,3,"])
    expect plan_texts(seen.plan)
      == ["B → [] 2027 price book, over 3", "A → [3 × ORG-20] 2027 price book, over 1"]
    expect seen.overruled.map((id, it) => "{id}: {it.number} is {it.standing.name}")
      == ["3: B is current", "1: A is replaced"]
  })
}

test "a part to enter has the catalog's numbers that differ from it only in punctuation" {
  play(() => {
    seen = previewed(editor_with(["BRG 6204"]), ["BRG6204,Bearing,ORG-20,1,", "X,Old,,0,"])
    expect seen.plan.problems.is_empty()
    expect seen.lookalikes["BRG6204"] == ["BRG 6204", "BRG-6204"]
    expect seen.lookalikes["X"].is_empty()
  })
}

test "only an editor previews a sheet, of up to 5,000 rows" {
  play(() => {
    expect previewed(joined("bo"), first_rows()) fails e and e.kind is :forbidden
    rows = List.filled_by(5001, i => "D-{i},Old,,0,")
    expect previewed(editor_with(), rows.map(it => it[..])) fails e
      and e.message == "A sheet can have up to 5,000 rows besides its headings. Split the sheet."
  })
}
