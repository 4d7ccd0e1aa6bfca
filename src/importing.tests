import calls { ExportCall }
import tasks
import test_tabs { BrowserTab, css }
import extra/data_table { Query }
import server/scenarios { TestClient, kill, start, wait }
import ./account { joined }
import ./lists { save_list }
import ./main { play }
import ./notices { declaring, refusal, replacing }
import ./parts { add_part, delete_part, edit_part, editor_with }
import ./people { invited }
import ./planning { first_rows, plan_texts, sheet_of }
import ./sample { with_sample }
import ./explaining { order_rows }

with scenarios

// An editor whose catalog has these parts, and the two that `first_rows` leads to.
fn sheet_editor(others: [Str] = []) -> TestClient {
  editor = editor_with(others)
  add_part(editor, "BRG-6204", 10, "Sealed bearing")
  add_part(editor, "ORG-20", 25, "O-ring")
  editor
}

fn previewed(editor: TestClient, rows: [Str]) -> Preview {
  editor.send(Server.importing.preview(sheet_of(rows)))
}

// How many parts and notices there are.
pub fn catalog_size(client: TestClient) -> (Int, Int) {
  newest = client.send(Server.notices.newest(1)).notices.first()?.id else 0
  (client.send(Server.parts.browse(Query {})).total, newest)
}

test "a preview describes each part, and saves nothing" {
  play(() => {
    ed = sheet_editor()
    seen = previewed(ed, first_rows())
    expect seen.plan.notices.size == 3 and seen.plan.entries.size == 3
    expect seen.descriptions.map((number, text) => "{number}: {text}").sorted() == [
      "BRG-204: Open bearing",
      "BRG-6204: Sealed bearing",
      "KIT-1: Pump kit",
      "ORG-20: O-ring",
      "SW-3: Mercury switch",
    ]
    expect catalog_size(ed) == (2, 0)
  })
}

test "a preview has each notice that would be overruled, even one that brought its part back" {
  play(() => {
    ed = sheet_editor(["A", "B"])
    _ = ed.send(replacing("A", [("ORG-20", 2)]))
    _ = ed.send(declaring("B", :current, seen: ed.send(declaring("B", :discontinued))))
    seen = previewed(ed, ["B,,,0,", "A,,ORG-20,3,"])
    expect plan_texts(seen.plan)
      == ["B → [] 2027 price book, over 3", "A → [3 × ORG-20] 2027 price book, over 1"]
    expect seen.overruled.map((id, it) => "{id}: {it.number} is {it.standing.name}")
      == ["3: B is current", "1: A is replaced"]
  })
}

test "a part to enter has the catalog's numbers that differ from it only in punctuation" {
  play(() => {
    seen = previewed(sheet_editor(["BRG 6204"]), ["BRG6204,Bearing,ORG-20,1,", "X,Old,,0,"])
    expect seen.plan.problems.is_empty()
    expect seen.lookalikes["BRG6204"] == ["BRG 6204", "BRG-6204"]
    expect seen.lookalikes["X"].is_empty()
  })
}

test "only an editor previews a sheet, of up to 5,000 rows" {
  play(() => {
    expect previewed(joined("bo"), first_rows()) fails e and e.kind is :forbidden
    rows = List.filled_by(5001, i => "D-{i},Old,,0,")
    expect previewed(sheet_editor(), rows.map(it => it[..])) fails e
      and e.message == "A sheet can have up to 5,000 rows besides its headings. Split the sheet."
  })
}

// ## Publishing

// Previews the sheet now, and returns the call that would publish it.
pub fn publishing(editor: TestClient, rows: [Str]) -> ExportCall<Int> {
  Server.importing.publish(sheet_of(rows), Seen.of(previewed(editor, rows).fingerprint))
}

const out_of_date = "Nothing was saved, since the catalog has changed in a way that affects this sheet. [{stale_preview}]"

fn ordered(client: TestClient, number: Str) -> List<Text> {
  client.send(Server.explaining.one_part(number, 1)).rows.map(it => "{it.needed} × {it.number}")
}

test "a sheet's notices are ordinary ones, in the order of their first rows, and are news" {
  play(() => {
    (_, (ed, _), ann) = (sheet_editor(), invited("ed", :editor), joined("ann"))
    id = save_list(ann, "Pumps", [("KIT-1", 4), ("BRG-204", 3), ("SW-3", 1)])
    expect ed.send(publishing(ed, first_rows())) == 3
    list = ann.send(Server.lists.open(id))
    expect list.notices.map(it => {
      by = it.replacements.map(new => "{new.pieces} × {new.number}").join(" + ")
      "{it.id}: {it.number} ({it.description}) → [{by}] {it.reason}, by {it.editor}"
    })
      == [
        "3: SW-3 (Mercury switch) → [] Banned, by ed",
        "2: BRG-204 (Open bearing) → [1 × BRG-6204] 2027 price book, by ed",
        "1: KIT-1 (Pump kit) → [2 × BRG-204 + 3 × ORG-20] No longer packed, by ed",
      ]
    expect list.notices.all(it => it.at == list.notices[0].at) and list.changes.is_empty()
    order = list.order else panic("a short list has few steps")
    expect order.rows.map(it => "{it.number}: {it.needed} {it.packs} {it.surplus}")
      == ["BRG-6204: 11 2 9", "ORG-20: 12 1 13"]
    expect order.gaps.map(it => it.missing.number) == ["SW-3"]
    expect ann.send(Server.parts.open("KIT-1")).details.pack_size == 1
  })
}

test "a sheet that's imported again only publishes what differs" {
  play(() => {
    ed = sheet_editor()
    _ = ed.send(publishing(ed, first_rows()))
    again = [
      "kit-1,,ORG-20,3,Split", "SW-3,Switch,,0,", "BRG-204,,BRG-6204,1,ISO", "KIT-1,,BRG-204,2,",
    ]
    expect plan_texts(previewed(ed, again).plan)
      == ["pass over KIT-1, as in 1", "pass over SW-3, as in 3", "pass over BRG-204, as in 2"]
    expect ed.send(publishing(ed, again)) == 0 and catalog_size(ed) == (5, 3)

    expect ed.send(publishing(ed, ["kit-1,Renamed,ORG-20,4,"] + again[1..])) == 1
    kit = ed.send(Server.parts.open("KIT-1"))
    expect kit.notices.map(it => it.id) == [4, 1] and kit.details.description == "Pump kit"
    expect ed.send(publishing(ed, ["BRG6204,Bearing,ORG-20,1,"])) == 1
  })
}

test "a sheet with a problem saves nothing" {
  play(() => {
    ed = sheet_editor()
    rows = first_rows() + [each("A-1,,ORG-20,1,", "A-1,Old,NOPE,1,", "ORG-20,,KIT-1,1,")]
    expect refusal(ed, publishing(ed, rows)) == "A sheet with a problem can't be published."
    expect catalog_size(ed) == (2, 0)
  })
}

test "a sheet may turn a replacement round, with its rows in either order" {
  play(() => {
    ed = sheet_editor(["A", "B", "C"])
    _ = ed.send(replacing("A", [("B", 1)]))
    expect ed.send(publishing(ed, each(["B,,A,1,", "A,,C,1,"], ["A,,C,1,", "B,,A,1,"]))) == 2
    expect ordered(ed, "B") == ["1 × C"]
  })
}

test "a sheet's entry of a number that was once deleted is a change" {
  play(() => {
    (ed, ann) = (sheet_editor(["SW-3"]), joined("ann"))
    delete_part(ed, "SW-3")
    id = save_list(ann, "Switches", [("SW-3", 1)])
    call = publishing(ed, first_rows())
    expect ann.send(call) fails e and e.kind is :forbidden
    _ = ed.send(call)
    list = ann.send(Server.lists.open(id))
    expect list.notices.map(it => it.id) == [3]
    expect list.changes.map(it => (it.was is none, copy it.became?.description))
      == [(true, "Mercury switch")]
  })
}

// What another editor does between the preview and the publishing.
table Meanwhile                | stops_it: Bool {
  enters_old_part              | true
  enters_and_deletes_old_part  | true
  edits_new_part               | true
  edits_and_restores_new_part  | true
  deletes_new_part             | true
  retires_new_part             | true
  repeats_a_passed_over_notice | true
  saves_same_details           | false
  retires_another_part         | false
  enters_lookalike             | false
  replaces_another_by_new_part | false
}

fn Meanwhile.happen(self, editor: TestClient) {
  match self {
    :enters_old_part => add_part(editor, "SW-3", 1, "Mercury switch")
    :enters_and_deletes_old_part => {
      add_part(editor, "SW-3")
      delete_part(editor, "SW-3")
    }
    :edits_new_part => edit_part(editor, "ORG-20", 5, "O-ring")
    :edits_and_restores_new_part => for size in [5, 25] {
      edit_part(editor, "ORG-20", size, "O-ring")
    }
    :deletes_new_part => delete_part(editor, "ORG-20")
    :retires_new_part => _ = editor.send(declaring("ORG-20", :discontinued))
    :repeats_a_passed_over_notice => _ = editor.send(declaring("A", :discontinued, seen: 1))
    :saves_same_details => edit_part(editor, "ORG-20", 25, "O-ring")
    :retires_another_part => {
      add_part(editor, "ZZ-9")
      edit_part(editor, "ZZ-9", 2)
      _ = editor.send(declaring("ZZ-9", :discontinued))
    }
    :enters_lookalike => add_part(editor, "SW3")
    :replaces_another_by_new_part => _ = editor.send(replacing("B", [("ORG-20", 1)]))
  }
}

test "a sheet is stopped just when a part that it names has been touched since its preview" {
  meanwhile = Meanwhile.all[each(0..Meanwhile.all.size)]
  play(() => {
    ed = sheet_editor(["A", "B"])
    _ = ed.send(declaring("A", :discontinued))
    call = publishing(ed, first_rows() + ["A,,,0,"])
    meanwhile.happen(ed)
    (part_count, notice_count) = catalog_size(ed)
    expect refusal(ed, call) == if meanwhile.stops_it { out_of_date } else { "" }
    added = if meanwhile.stops_it { 0 } else { 3 }
    expect catalog_size(ed) == (part_count + added, notice_count + added)
  })
}

test "a sheet can't be published on another's preview" {
  play(() => {
    ed = sheet_editor()
    seen = Seen.of(previewed(ed, ["A,Old,ORG-20,1,"]).fingerprint)
    other = sheet_of([each("A,Old,ORG-20,2,", "A,Older,ORG-20,1,", "A,Old,ORG-20,1,Worn")])
    expect refusal(ed, Server.importing.publish(other, seen)) == out_of_date
  })
}

test "of two sheets, or a sheet and a notice, that make a loop at once, just one is published" {
  is_single = each(false, true)
  play(() => {
    editors = [sheet_editor(["P", "Q", "R", "S"]), invited("ed", :editor).0]
    for call in [replacing("Q", [("R", 1)]), replacing("S", [("P", 1)])] {
      _ = editors[0].send(call)
    }

    sheets: List<List<Str>> = [["P,,Q,1,", "OWN-0,Old,,0,"], ["R,,S,1,", "OWN-1,Old,,0,"]]
    second = if is_single { replacing("R", [("S", 1)]) } else { publishing(editors[1], sheets[1]) }
    both = [publishing(editors[0], sheets[0]), second]
    refusals = simulate(only: [], () => tasks.map_index(2, i => refusal(editors[i], both[i])))
    expect refusals.count(it => it == "") == 1
    loser = if refusals[0] == "" { 1 } else { 0 }
    expect if is_single and loser == 1 {
      refusals[1].starts_with("That would make a loop")
    } else {
      refusals[loser] == out_of_date
    }

    expect previewed(editors[loser], sheets[loser]).plan.problems.map(it => it.message) == [
      "That would make a loop: {["P → Q → R → S → P", "R → S → P → Q → R"][loser]}. Replacements run one way.",
    ]
    expect editors[loser].send(Server.parts.open("OWN-{loser}")) fails e and e.kind is :not_found
  })
}

test "a sheet is published whole and once, even if the server crashes" {
  play(() => {
    ed = sheet_editor()
    (call, same_call) = (publishing(ed, first_rows()), ed.with_header("idempotency-key", "sheet"))
    _ = simulate(() => same_call.post_call(call))
    expect catalog_size(ed) is (2, 0) | (5, 3)
    expect same_call.send(call) == 3
    kill()
    start([])
    expect catalog_size(ed) == (5, 3) and refusal(ed, call) == out_of_date
  })
}

// ## Through the page

fn text_of(rows: [Str]) -> Text {
  "Old part,Description,New part,Qty,Reason\n{rows.join("\n")}"
}

fn open_preview(editor: TestClient, rows: [Str]) -> BrowserTab {
  tab = editor.open_tab("/notices")
  tab.click("Import notices")
  tab.paste("The maker's sheet", text_of(rows))
  tab.type("Reason for parts that have none", "2027 price book")
  tab.click("Preview")
  tab
}

// The problems, the notices that overrule, the others, the parts to enter and those passed over.
fn counts(tab: BrowserTab) -> Text { tab.texts(css(".stats dt + dd")).join(" ") }

fn cells(tab: BrowserTab, title: Str) -> List<Text> {
  tab.texts(css("section[aria-label='{title}'] tbody td"))
}

test "an editor reads a sheet's preview and publishes it, and a buyer's list follows"
    with test_tabs {
  play(() => {
    (ed, ann) = (sheet_editor(), joined("ann"))
    id = save_list(ann, "Pumps", [("KIT-1", 4), ("BRG-204", 3), ("SW-3", 1)])
    (list, tab) = (ann.open_tab("/lists/{id}"), open_preview(ed, first_rows()))
    expect counts(tab) == "0 0 3 3 0" and catalog_size(ed) == (2, 0)
    expect cells(tab, "Other notices").chunks(4).map(it => it.join(" | ")) == [
      "2 | KIT-1 Pump kit | 2 × BRG-204 Open bearing 3 × ORG-20 O-ring | No longer packed",
      "3 | BRG-204 Open bearing | 1 × BRG-6204 Sealed bearing | 2027 price book",
      "4 | SW-3 Mercury switch | Nothing. It's discontinued. | Banned",
    ]
    expect cells(tab, "Parts to enter")[..4] == ["2", "KIT-1 Pump kit", "1", ""]

    tab.set_network(each(:ok, :lost_reply(1)), only: "/_calls/importing/publish")
    tab.click("Publish 3 notices")
    wait(45s)
    expect tab.address() == "/notices" and tab.count(css(".notice")) == 3
    expect not tab.screen().contains("Old part,Description")
    expect order_rows(list) == ["BRG-6204: 11 10 2 9", "ORG-20: 12 25 1 13"]
    expect list.is_visible("3 new notices affect this list")
  })
}

test "README.md's sheet is published on the sample" with test_tabs {
  play(() => {
    admin = with_sample()
    tab = admin.open_tab("/notices/import")
    tab.paste("The maker's sheet", text_of([
      "KIT-P100,Overhaul kit for the P100 pump,BRG-204,2,No longer packed",
      "FLT-9,Oil filter element,FLT-10,1,Renumbered",
      "SW-HG-2,Mercury float switch,,0,Banned",
      "KIT-P100,,SEAL-20-M,1,",
    ]))
    tab.click("Preview")
    expect counts(tab) == "0 0 3 3 0"
    tab.click("Publish 3 notices")
    expect tab.texts(css(".notice h3"))[..3] == [
      "SW-HG-2 is discontinued, and nothing replaces it",
      "FLT-9 is replaced by 1 × FLT-10",
      "KIT-P100 is replaced by 2 × BRG-204 + 1 × SEAL-20-M",
    ]
  })
}

test "a preview shows what's passed over, what's overruled, and a doubtful number" with test_tabs {
  play(() => {
    ed = sheet_editor()
    _ = ed.send(publishing(ed, first_rows()))
    tab = open_preview(ed, first_rows().reversed())
    expect counts(tab) == "0 0 0 0 3" and tab.is_visible("There's nothing to publish.")
    expect tab.count(css("button.primary")) == 0
    expect cells(tab, "Parts passed over")[3..6]
      == ["3", "SW-3 Mercury switch", "Notice 3 already says the same."]

    more = ["kit-1,,ORG-20,4,", "X,Old,,0,", "BRG6204,Bearing,ORG-20,1,"]
    tab.type("The maker's sheet", text_of(first_rows()[..3] + more))
    tab.click("Preview")
    expect counts(tab) == "0 1 2 2 2" and tab.is_visible("1 with a warning")
    expect cells(tab, "Notices that overrule another")[2..4]
      == ["2 × BRG-204 Open bearing 4 × ORG-20 O-ring", "No longer packed"]
    expect tab.texts(css("td .notice h3")) == ["KIT-1 is replaced by 2 × BRG-204 + 3 × ORG-20"]
    expect cells(tab, "Parts to enter")[..4]
      == ["7", "BRG6204 Bearing", "1", "Differs only in punctuation from BRG-6204."]
    tab.click("Publish 3 notices")
    expect catalog_size(ed) == (7, 6)
  })
}

test "a mistaken row is a problem that names its line, and can't be published" with test_tabs {
  row = each(
    "A-1,,ORG-20,1,",
    "A-1,Old,NOPE,1,",
    "A-1,Old,,1,",
    "A-1,Old,ORG-20,0,",
    "A-1,Old,ORG-20,1,000",
    "KIT-1,,org-20,1,",
    "KIT-1,,BRG-6204,1,Too costly",
    "SW-3,,ORG-20,1,",
  )
  play(() => {
    ed = sheet_editor()
    tab = open_preview(ed, first_rows() + [row])
    expect cells(tab, "Problems").size == 2 and cells(tab, "Problems")[0] == "6"
    expect tab.count(css("button.primary")) == 0 and catalog_size(ed) == (2, 0)
  })
}

test "a loop is shown with its parts and its lines" with test_tabs {
  play(() => {
    tab = open_preview(sheet_editor(), first_rows() + ["BRG-6204,,KIT-1,1,"])
    expect cells(tab, "Problems") == [
      "2",
      "That would make a loop: KIT-1 → BRG-204 → BRG-6204 → KIT-1. Replacements run one way. It's on lines 2, 3, 6.",
    ]
  })
}

test "every problem can be read, however many there are" with test_tabs {
  ending = each("Old,NOPE,1,", "Old,ORG-20,one,")
  play(() => {
    rows = List.filled_by(30, i => "A-{i},{ending}")
    tab = open_preview(sheet_editor(), rows.map(it => it[..]))
    expect tab.texts(css("section h2 .badge")) == ["30"]
    tab.click("Next page")
    expect cells(tab, "Problems").chunks(2).map(it => copy it[0]) == ["27", "28", "29", "30", "31"]
  })
}

test "a preview goes once the sheet or its reason is changed" with test_tabs {
  play(() => {
    tab = open_preview(sheet_editor(), first_rows())
    expect tab.is_visible("Publish 3 notices")
    tab.type(each("The maker's sheet", "Reason for parts that have none"), "Another")
    expect not tab.is_visible("Publish 3 notices") and counts(tab) == ""
  })
}

test "an editor whose preview is out of date is told, keeps their text and gets a new one"
    with test_tabs {
  play(() => {
    (admin, (ed, _)) = (sheet_editor(), invited("ed", :editor))
    tab = open_preview(ed, first_rows())
    add_part(admin, "SW-3", 1, "Float switch")
    wait(5s)
    tab.click("Publish 3 notices")
    expect tab.screen().split_text("Nothing was saved, since the catalog has changed").list().size
      == 2
    expect tab.value("The maker's sheet") == text_of(first_rows()) and catalog_size(ed) == (3, 0)
    expect counts(tab) == "0 0 3 2 0"
    expect cells(tab, "Other notices")[9..11]
      == ["SW-3 Float switch", "Nothing. It's discontinued."]
    wait(1s)
    tab.click("Publish 3 notices")
    expect catalog_size(ed) == (5, 3)
  })
}

test "a sheet is read from a file, and its reason has the usual limit" with test_tabs {
  play(() => {
    tab = sheet_editor().open_tab("/notices/import")
    tab.add_file("maker.csv", "text/csv", text_of(first_rows()))
    tab.drop_files("The maker's sheet", ["maker.csv"])
    tab.click("Preview")
    expect cells(tab, "Problems")
      == ["3", "BRG-204 needs a reason. Give it one, or type one for the sheet."]
    tab.type("Reason for parts that have none", "x".repeat(501))
    tab.click("Preview")
    expect tab.is_visible("Tell buyers why, in up to 500 characters.")
  })
}

test "an editor reads to the end of a sheet of 5,000 rows, and publishes it" with test_tabs {
  set_time_limit(3m)
  play(() => {
    (ed, rows) = (sheet_editor(["D-5000"]), List.filled_by(5000, i => "D-{i},Old,D-{i + 1},1,"))
    tab = open_preview(ed, rows.map(it => it[..]))
    expect counts(tab) == "0 0 5,000 5,000 0"
    tab.type("Search other notices", "D-4999")
    wait(1s)
    expect cells(tab, "Other notices")
      == ["5001", "D-4999 Old", "1 × D-5000 A part", "2027 price book"]
    tab.click("Publish 5,000 notices")
    expect ordered(ed, "D-0") == ["1 × D-5000"]
  })
}

test "an editor is told to split a sheet that's too long or too large" with test_tabs {
  set_time_limit(3m)
  (count, reason) = each((5001, Text("")), (2000, "軸".repeat(400)))
  play(() => {
    rows = List.filled_by(count, i => "D-{i},Old,D-{i + 1},1,{reason}")
    tab = open_preview(sheet_editor(), rows.map(it => it[..]))
    expect tab.has_text(css("form"), "Split the sheet.") and counts(tab) == ""
  })
}

test "a buyer isn't offered the import" with test_tabs {
  play(() => {
    tab = joined("bo").open_tab("/notices")
    expect not tab.is_visible("Import notices")
    tab.visit("/notices/import")
    expect tab.is_visible("Only an editor can import notices.") and not tab.is_visible("Preview")
  })
}
