// Compares drawn sheets with a slow, plain model, while another editor gets in between the preview
// and the publishing. The model is written from the rules, and calls none of the code that it
// checks.
import calls { Seen }
import extra/data_table { Query }
import server/scenarios { TestClient }
import ./account { signed_in }
import ./importing
import ./main { play }
import ./notices { declaring, replacing }
import ./parts { add_part, delete_part, edit_part }
import ./planning { plan_texts, sheet_of }

// ## What's drawn
type Letter = a | b | c | d | e

fn Letter.number(self) -> Text { @name.upper_ascii() }

// Most cells are alike, or else nearly every sheet would have a problem.
table Cell  | text: Str {
  usual     | "Old"
  again     | "Old"
  once_more | "Old"
  blank     | ""
  odd       | "Odd"
}

type Quantity = Int where 1 <= it <= 2

data Row {
  old_part: Letter,
  new_part: Letter?,
  quantity: Quantity,
  description: Cell,
  reason: Cell,
}

type Rows = List<Row> where it.size <= 4
type Other = enter(Letter) | repack(Letter) | delete(Letter) | retire(Letter, Letter?)
type Others = List<Other> where it.size <= 2

// A sheet that `grows` also has the rows of the one before it.
data Turn { rows: Rows, grows: Bool, has_reason: Bool, meanwhile: Others }

// ## The model
// `by` is empty if it's discontinued.
data Notice { part: Letter, by: List<(Letter, Int)>, reason: Text }

// Each part has its description and its pack size.
data Catalog { parts: Map<Letter, (Text, Int)> = Map(), notices: List<Notice> = [] }

fn Catalog.latest_id(self, part: Letter) -> Int? {
  @notices.find_last_where(it => it.part == part).map(at => at + 1)
}

fn Catalog.leads_back(self, from: Letter, to: Letter, steps_left: Int = 5) -> Bool {
  by = @notices.last_where(it => it.part == from)?.by else []
  steps_left > 0 and by.any(it => it.0 == to or @leads_back(it.0, to, steps_left - 1))
}

fn Catalog.has_loop(self) -> Bool { Letter.all.any(it => @leads_back(it, it)) }

fn filled(cells: [Cell]) -> List<Text> {
  Set.of(cells.filter(it => it is not :blank).map(it => Text(it.text))).keys()
}

// The catalog as the sheet would leave it, or none if the sheet has a problem.
fn Catalog.after(self, rows: [Row], has_reason: Bool) -> Catalog? {
  var after = copy self
  old_parts = Set.of(rows.map(it => it.old_part))
  for part in old_parts {
    own = rows.filter(it => it.old_part == part)
    by = own.filter_map(row => row.new_part.map(it => (it, Int(row.quantity))))
    (descriptions, reasons) =
      (filled(own.map(it => it.description)), filled(own.map(it => it.reason)))
    if own.size > 1 and Set.of(by.map(it => it.0)).size < own.size { return none }
    if by.any(it => not @parts.has(it.0) and not old_parts.has(it.0)) { return none }
    if descriptions.size > 1 or reasons.size > 1 { return none }
    if @notices.last_where(it => it.part == part) is some(last)
        and last.by.size == by.size
        and by.all(it => last.by.has(it)) {
      continue
    }

    if not @parts.has(part) { after.parts[part] = (try descriptions.first(), 1) }
    if reasons.is_empty() and not has_reason { return none }
    after.notices.push(Notice { part, by, reason: reasons.first() else "Typed" })
  }

  if after.has_loop() { none } else { after }
}

fn Notice.text(self) -> Text {
  "{@part.number()} → [{@by.map(it => "{it.1} × {it.0.number()}").join(" + ")}] {@reason}"
}

// What a preview would say of getting from this catalog to the other.
fn Catalog.plan(self, after: Catalog, rows: [Row]) -> List<Text> {
  added = after.notices[@notices.size..]
  old_parts = Set.of(rows.map(it => it.old_part)).keys()
  old_parts.filter(it => not @parts.has(it)).map(it => "enter {it.number()}: {after.parts[it].0}")
    + added.map(it => "{it.text()}{@latest_id(it.part).map(id => ", over {id}") else ""}")
    + old_parts
      .filter(part => added.all(it => it.part != part))
      .map(it => "pass over {it.number()}, as in {@latest_id(it) else 0}")
}

// ## The same changes on both
// Returns the part that was touched, if this could be done.
fn interfere(editor: TestClient, edit catalog: Catalog, other: Other) -> Letter? {
  match other {
    :enter(part) => {
      if catalog.parts.has(part) { return none }
      add_part(editor, part.number(), 5)
      catalog.parts[part] = ("A part", 5)
      part
    }
    :repack(part) => {
      (description, size) = copy try catalog.parts.get(part)
      edit_part(editor, part.number(), 6 - size, description)
      catalog.parts[part].1 = 6 - size
      part
    }
    :delete(part) => {
      if catalog.notices.any(it => it.part == part or it.by.any(by => by.0 == part)) { return none }
      _ = try catalog.parts.swap_remove(part)
      delete_part(editor, part.number())
      part
    }
    :retire(part, new_part) => {
      if not catalog.parts.has(part) { return none }
      seen = catalog.latest_id(part)
      if new_part is some(new) {
        if not catalog.parts.has(new) or new == part or catalog.leads_back(new, part) {
          return none
        }

        _ = editor.send(replacing(part.number(), [(new.number(), 1)], seen: seen))
        catalog.notices.push(Notice { part, by: [(new, 1)], reason: "Redesigned" })
      } else {
        _ = editor.send(declaring(part.number(), :discontinued, seen: seen))
        catalog.notices.push(Notice { part, by: [], reason: "The maker decided" })
      }

      part
    }
  }
}

fn Row.text(self) -> Text {
  by = if @new_part is some(it) { "{it.name},{@quantity}" } else { ",0" }
  "{@old_part.name},{@description.text},{by},{@reason.text}"
}

fn check_catalog(editor: TestClient, catalog: Catalog) {
  expect editor.send(Server.parts.browse(Query {})).rows
      .map(it => "{it.number} {it.description} {it.pack_size}")
    == catalog.parts.map((part, it) => "{part.number()} {it.0} {it.1}").sorted()
  expect editor.send(Server.notices.newest(1)).notices.map(it => {
    by = it.replacements.map(new => "{new.pieces} × {new.number}").join(" + ")
    "{it.number} → [{by}] {it.reason}"
  }) == catalog.notices.reversed()[..min(20, catalog.notices.size)].map(it => it.text())
}

test "a drawn sheet does just what a plain model says and its preview showed, or nothing" (
  turns: [Turn; 6],
) with scenarios {
  set_time_limit(5m)
  play(() => {
    editor = signed_in("admin")
    var catalog = Catalog {}, rows = List<Row>()
    for part in [Letter.a, :b, :c] { _ = interfere(editor, edit catalog, :enter(part)) }
    for turn in turns {
      rows = if turn.grows { turn.rows + rows } else { turn.rows }
      texts = rows.map(it => it.text())
      sheet =
        sheet_of(texts.map(it => it[..]), reason: if turn.has_reason { "Typed" } else { none })
      preview = editor.send(Server.importing.preview(sheet))
      promised = catalog.after(rows, turn.has_reason)
      expect preview.plan.problems.is_empty() == (promised is not none)
      if promised is some(it) { expect plan_texts(preview.plan) == catalog.plan(it, rows) }

      var is_touched = false
      for other in turn.meanwhile {
        part = interfere(editor, edit catalog, other) else continue
        if rows.any(it => it.old_part == part or it.new_part == part) { is_touched = true }
      }

      call = Server.importing.publish(sheet, Seen.of(preview.fingerprint))
      if promised is not none
          and not is_touched
          and catalog.after(rows, turn.has_reason) is some(after) {
        expect plan_texts(preview.plan) == catalog.plan(after, rows)
        expect editor.send(call) == after.notices.size - catalog.notices.size
        catalog = after
      } else {
        expect editor.send(call) fails e and e.kind is :invalid
        rows = []
      }

      check_catalog(editor, catalog)
    }
  })
}
