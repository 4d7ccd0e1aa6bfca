import tasks
import test_tabs { BrowserTab, css }
import server/scenarios { TestClient, anonymous }
import ./account { joined, signed_in }
import ./importing { publishing }
import ./lists { save_list }
import ./main { play }
import ./notices { declaring, replacing }
import ./people { invited }

with scenarios

pub fn add_part(editor: TestClient, number: Str, pack_size: Int = 1, description: Str = "A part") {
  _ = editor.send(Server.parts.add(NewPart { number, description, pack_size }))
}

// Signs in as the admin, and enters these parts.
pub fn editor_with(numbers: [Str]) -> TestClient {
  admin = signed_in("admin")
  for number in numbers { add_part(admin, number) }
  admin
}

pub fn edit_part(editor: TestClient, number: Str, pack_size: Int, description: Str = "A part") {
  was = editor.send(Server.parts.open(number)).details
  _ = editor.send(Server.parts.update(number, Edit.of(was, Details { description, pack_size })))
}

pub fn delete_part(editor: TestClient, number: Str) {
  editor.send(Server.parts.delete(number, Seen.of(editor.send(Server.parts.open(number)).details)))
}

// The texts of one of a table's columns, which count from 1.
pub fn column(tab: BrowserTab, position: Int) -> List<Text> {
  tab.texts(css("tbody td:nth-child({position})"))
}

test "an editor enters a part, but not twice, or with an empty pack" with test_tabs {
  play(() => {
    tab = invited("ed", :editor).0.open_tab("/parts")
    expect tab.is_visible("The editors haven't entered any parts yet.")
    for attempt in 1..=2 {
      tab.click("New part")
      tab.type("Part number", if attempt == 1 { " blt-m8 " } else { "BLT-M8" })
      tab.type("Description", "Hex bolt")
      tab.type("Pieces in a pack", "0")
      tab.click("Add part")
      expect tab.is_visible("Enter a whole number from 1 to 100,000.")
      tab.type("Pieces in a pack", "50")
      tab.click("Add part")
    }

    expect tab.is_visible("BLT-M8 is already in the catalog.")
    tab.click("Cancel")
    expect tab.texts(css("tbody td")) == ["BLT-M8", "Hex bolt", "50", "Current", ""]
  })
}

test "an import adds all of its new parts or none, and never overwrites one" with test_tabs {
  play(() => {
    admin = signed_in("admin")
    add_part(admin, "B", 10, "Bolt")
    tab = admin.open_tab("/parts")
    tab.click("Import")
    tab.paste("Parts to add", "a, Nut, 5\n".repeat(5001))
    tab.click("Import 5,001 parts")
    expect tab.is_visible("Import up to 5,000 parts at a time.")

    tab.type("Parts to add", "a, Nut, 5\nb, Bolt, 20\nc, Washer, 100")
    tab.click("Import 3 parts")
    expect tab.is_visible("Nothing was added, since B would have two descriptions or pack sizes.")
    expect admin.send(Server.parts.browse(Query {})).total == 1

    tab.type("Parts to add", "a, Nut, 5\nb, Bolt, 10\nc, Washer, 100")
    tab.click("Import 3 parts")
    expect tab.is_visible("Added 2 new parts.")
    expect column(tab, 1) == ["A", "B", "C"] and column(tab, 3) == ["5", "10", "100"]
  })
}

test "an import whose only pack heading is a price's adds nothing, and asks for Pack size"
    with test_tabs {
  play(() => {
    admin = signed_in("admin")
    tab = admin.open_tab("/parts")
    tab.click("Import")
    tab.paste("Parts to add", "Part\tDescription\tPack $\tPack qty\nRIV-4\tRivet\t12\t500")
    tab.click(css("dialog button.primary"))
    expect admin.send(Server.parts.browse(Query {})).total == 0
    expect tab.texts(css(".problems li"))
      == ["Line 1: Write the heading Pack size over the column that has a pack size."]

    tab.type("Parts to add", "Part\tDescription\tPack $\tPack size\nRIV-4\tRivet\t12\t500")
    tab.click("Import 1 part")
    expect tab.texts(css("tbody td")) == ["RIV-4", "Rivet", "500", "Current", ""]
  })
}

// An import of new parts, each of which has the longest description that's allowed.
fn long_import(count: Int, character: Str) -> Text {
  List.filled_by(count, i => "P-{i},{character.repeat(120)},1\n").join("")
}

test "an editor whose import is too large to send is told to split the sheet" with test_tabs {
  set_time_limit(3m)
  play(() => {
    admin = signed_in("admin")
    tab = admin.open_tab("/parts")
    tab.click("Import")
    text = long_import(5000, "軸")
    tab.paste("Parts to add", text)
    tab.click("Import 5,000 parts")
    expect tab.is_visible("Nothing was added, since this is too much at once. Split the sheet.")
    expect admin.send(Server.parts.browse(Query {})).total == 0
    expect tab.value("Parts to add") == text
  })
}

// These characters take 1, 3, 4 and 6 bytes in a request.
test "an import within the limits is added whole, or else the editor is told to split it"
    with test_tabs {
  set_time_limit(5m)
  (character, count, is_file) =
    (each("a", "軸", "𠮷", "\u{1}"), each(2000, 5000), each(false, true))
  play(() => {
    admin = signed_in("admin")
    tab = admin.open_tab("/parts")
    tab.click("Import")
    if is_file {
      tab.add_file("parts.csv", "text/csv", long_import(count, character))
      tab.drop_files("Parts to add", ["parts.csv"])
    } else {
      tab.paste("Parts to add", long_import(count, character))
    }

    if not tab.is_visible("Import 0 parts") { tab.click("Import {count.with_commas()} parts") }
    added = admin.send(Server.parts.browse(Query {})).total
    if count == 2000 or character == "a" {
      expect added == count
    } else {
      expect added == 0 and tab.has_text(css("main"), "Nothing was added")
      expect tab.has_text(css("main"), "Split the sheet.")
    }
  })
}

test "a buyer searches and sorts the catalog" with test_tabs {
  play(() => {
    admin = signed_in("admin")
    add_part(admin, "B-2", 100, "Steel bolt")
    add_part(admin, "A-1", 20, "Steel nut")
    add_part(admin, "C-3", 5, "brass nut")
    tab = joined("bo").open_tab("/parts")
    expect column(tab, 1) == ["A-1", "B-2", "C-3"]
    tab.click("Description")
    expect column(tab, 1) == ["C-3", "B-2", "A-1"]
    tab.click("Pack size")
    expect column(tab, 1) == ["C-3", "A-1", "B-2"]
    tab.click("Pack size")
    expect column(tab, 1) == ["B-2", "A-1", "C-3"]
    tab.visit("/parts?search=NUT+a-")
    expect column(tab, 1) == ["A-1"]
    tab.click("My lists")
    tab.type("Part to look up", "b2")
    tab.click("Look it up")
    expect column(tab, 1) == ["B-2"]
  })
}

test "a number is found and suggested when it's typed with other punctuation" with test_tabs {
  play(() => {
    admin = signed_in("admin")
    add_part(admin, "BRG-204", 1, "Bearing")
    add_part(admin, "VLV-12", 1, "Valve")
    tab = admin.open_tab("/")
    for typed in ["brg.204", "BRG/204", "brg#204", "1/2"] {
      tab.click("My lists")
      tab.type("Part to look up", typed)
      tab.click("Look it up")
      expect tab.texts(css("tbody .part-number")) == if typed == "1/2" { [] } else { ["BRG-204"] }
    }

    tab.visit("/parts/VLV-12/notice")
    tab.type(css(".part-field input"), "brg.204")
    expect tab.texts(css(".suggestion .part-number")) == ["BRG-204"]
  })
}

// What may be typed beside each character of a number.
table Filler | text: Str | is_ignored: Bool {
  nothing    | ""        | true
  space      | " "       | true
  hard_space | "\u{a0}"  | true
  point      | "."       | true
  slash      | "/"       | true
  plus       | "+"       | true
  quote      | "\""      | true
  long_dash  | " – "     | true
  letter     | "x"       | false
  kanji      | "軸"      | false
}

test "a number is found whatever its case, spaces and punctuation, even among many matches" (
  fillers: [Filler; 4],
  is_lower: Bool,
) {
  written = "{fillers[0].text}B{fillers[1].text}R{fillers[2].text}2{fillers[3].text}"
  typed = if is_lower { written.lower_ascii() } else { copy written }
  play(() => {
    admin = signed_in("admin")
    crowd = List.filled_by(8, i => NewPart { number: "BR2{i}", description: typed, pack_size: 1 })
    _ = admin.send(Server.parts.add_many(crowd))
    for number in ["B-R 2", "BR_2"] { add_part(admin, number) }
    expected: List<Text> = if fillers.all(it => it.is_ignored) { ["B-R 2", "BR_2"] } else { [] }
    found = admin.send(Server.parts.browse(Query { search: typed })).rows
    for rows in [found, admin.send(Server.parts.suggest(typed))] {
      expect rows.filter(it => it.description == "A part").map(it => it.number).sorted() == expected
    }
  })
}

test "a number that begins with what's typed is suggested before other matches" {
  play(() => {
    admin = signed_in("admin")
    for i in 0..9 { add_part(admin, "A-{i}", 1, "Seal") }
    add_part(admin, "SEAL-1")
    suggested = admin.send(Server.parts.suggest("seal")).map(it => it.number)
    expect suggested.size == 8 and suggested[..2] == ["SEAL-1", "A-0"]
  })
}

test "a search may be as long as a page's address, and no longer" {
  play(() => {
    admin = signed_in("admin")
    add_part(admin, "A")
    longest = "a ".repeat(2048)
    expect admin.send(Server.parts.browse(Query { search: longest })).total == 1
    expect admin.send(Server.parts.suggest("{longest}a")) fails e
      and e.message == "That's too long to search for."
  })
}

test "a buyer can't enter a part, and a visitor can't read the catalog" with test_tabs {
  play(() => {
    bo = joined("bo")
    expect not bo.open_tab("/parts").is_visible("New part")
    expect add_part(bo, "A") fails e and e.message == "Only an editor can change the catalog."
    expect bo.send(Server.parts.add_many([])) fails e and e.kind is :forbidden
    expect anonymous().send(Server.parts.browse(Query {})) fails e and e.kind is :signed_out
  })
}

test "the catalog shows what has become of each part, and filters by that" with test_tabs {
  play(() => {
    admin = editor_with(["A", "B", "C"])
    _ = admin.send(replacing("A", [("C", 1)]))
    _ = admin.send(declaring("B", :discontinued))
    tab = joined("bo").open_tab("/parts")
    expect column(tab, 4) == ["Replaced", "Discontinued", "Current"]
    expect column(tab, 5) == ["C", "", ""]
    tab.visit("/parts?filter=standing:current,standing:replaced&sort=standing")
    expect column(tab, 1) == ["C", "A"]
  })
}

test "a part's page has its notices, and the parts that it replaces now" with test_tabs {
  play(() => {
    admin = editor_with(["3/4-A #1", "B", "C"])
    first = admin.send(replacing("3/4-A #1", [("B", 1)]))
    _ = admin.send(replacing("3/4-A #1", [("C", 2)], seen: first))
    tab = joined("bo").open_tab("/parts/c")
    expect tab.texts(css(".replaces li")) == ["3/4-A #1 A part"]
    tab.click("3/4-A #1")
    expect tab.texts(css(".notice h3"))
      == ["3/4-A #1 is replaced by 2 × C", "3/4-A #1 is replaced by 1 × B"]
    expect tab.texts(css(".notice .badge")) == ["No longer in force"]
    expect not tab.is_visible("Edit")
    tab.visit("/parts/B")
    expect tab.count(css(".replaces li")) == 0
    tab.visit("/parts/Z")
    expect tab.is_visible("Z isn't in the catalog.")
  })
}

test "an editor changes a pack size, and is asked before overwriting another's" with test_tabs {
  play(() => {
    (admin, (ed, _)) = (signed_in("admin"), invited("ed", :editor))
    add_part(admin, "A", 10)
    tab = ed.open_tab("/parts/A")
    tab.click("Edit")
    tab.type("Pieces in a pack", "25")
    before = Details { description: "A part", pack_size: 10 }
    _ = admin.send(Server.parts.update("A", Edit.of(before, Details { ..before, pack_size: 12 })))
    tab.click("Save")
    expect admin.send(Server.parts.open("A")).details.pack_size == 12
    tab.click("Keep mine")
    tab.click("Save")
    expect tab.is_visible("A part · Packs of 25")
  })
}

test "of two editors who change and delete a part at once, the second is refused" {
  play(() => {
    (admin, (ed, _)) = (signed_in("admin"), invited("ed", :editor))
    add_part(admin, "A", 10)
    seen = Details { description: "A part", pack_size: 10 }
    statuses = simulate(only: [], () => tasks.map_index(2, i => {
      if i == 0 {
        admin.post_call(Server.parts.update("A", Edit.of(seen, Details { ..seen, pack_size: 12 })))
          .status()
      } else {
        ed.post_call(Server.parts.delete("A", Seen.of(seen))).status()
      }
    }))

    pack_sizes = admin.send(Server.parts.browse(Query {})).rows.map(it => it.pack_size)
    expect (statuses == [200, 400] and pack_sizes == [12])
      or (statuses == [404, 200] and pack_sizes.is_empty())
  })
}

test "an editor deletes a mistaken part, but not one that a notice names" with test_tabs {
  play(() => {
    (admin, bo) = (signed_in("admin"), joined("bo"))
    for number in ["A", "B", "TYPO"] { add_part(admin, number) }
    _ = admin.send(replacing("A", [("B", 1)]))
    details = Details { description: "A part", pack_size: 1 }
    expect admin.send(Server.parts.delete(each("A", "B"), Seen.of(details))) fails e
      and e.message.contains("has to stay in the catalog")
    expect bo.send(Server.parts.delete("TYPO", Seen.of(details))) fails e and e.kind is :forbidden
    expect bo.send(Server.parts.update("A", Edit.of(details, details))) fails e
      and e.kind is :forbidden

    tab = admin.open_tab("/parts/B")
    expect not tab.is_visible("Delete")
    tab.visit("/parts/TYPO")
    tab.click("Delete")
    tab.click("Delete part")
    expect column(tab, 1) == ["A", "B"]
  })
}

// ## A part's address

fn publish_by_form(tab: BrowserTab, verdict: Str) {
  tab.click(verdict)
  tab.type("Reason", "The maker decided")
  tab.click("Publish")
}

test "a part whose number has a dot alone after a slash has a link, and takes a notice"
    with test_tabs {
  set_time_limit(3m)
  number = each("A/.", "A/..", "A/./B", "A/.5", "A//B", "3/4-NPT #2")
  play(() => {
    admin = signed_in("admin")
    add_part(admin, number)
    tab = admin.open_tab("/lists/{save_list(admin, "Odd", [(Text(number), 1)])}")
    tab.click(css("tbody a"))
    expect tab.texts(css("h1 .part-number")) == [number]
    tab.click("Write a notice")
    publish_by_form(tab, "Nothing replaces it")
    expect tab.texts(css("h1 .badge")) == ["Discontinued"]
  })
}

test "so does one that's entered by the form, by an import or by a maker's sheet" with test_tabs {
  way = each("form", "import", "sheet")
  play(() => {
    admin = signed_in("admin")
    tab = admin.open_tab("/parts")
    if way == "form" {
      tab.click("New part")
      tab.type("Part number", "A/.")
      tab.type("Description", "Odd")
      tab.click("Add part")
    } else if way == "import" {
      tab.click("Import")
      tab.paste("Parts to add", "A/., Odd, 1")
      tab.click("Import 1 part")
    } else {
      _ = admin.send(publishing(admin, ["A/.,Odd,,0,"]))
      tab.reload()
    }

    tab.click(css("tbody a"))
    expect tab.is_visible("Odd · Sold singly")
    tab.click("Write a notice")
    publish_by_form(tab, "Nothing replaces it")
    expect tab.texts(css(".notice .reason"))[0] == "The maker decided"
  })
}

// Each mark that a number may have, and the dots that mean something in an address.
const marks: List<Text> = ["/", ".", "..", " ", "-", "_", "+", "#", "./B"]

test "every way to a part's page and its notice form works, whatever marks its number has"
    with test_tabs {
  set_time_limit(5m)
  first = marks[each(0..marks.size)]
  play(() => {
    admin = signed_in("admin")
    tab = admin.open_tab("/")
    for number in Set.of(marks.map(it => part_number("A{first}{it}"))) {
      add_part(admin, number)
      tab.click("Notices")
      tab.click("New notice")
      tab.type("Old part", number)
      tab.press("enter")
      expect tab.texts(css("h1")) == ["Notice for {number}"]
      tab.click("Cancel")
      tab.click("Write a notice")
      publish_by_form(tab, "Nothing replaces it")
      expect tab.texts(css("h1")) == ["{number} Discontinued"]

      tab.click("Notices")
      tab.click(css(".notice:first-child a"))
      tab.reload()
      expect tab.texts(css("h1 .part-number")) == [copy number]
    }
  })
}
