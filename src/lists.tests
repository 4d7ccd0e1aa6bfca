import csv
import tasks
import test_tabs { css }
import server/scenarios { TestClient, anonymous, kill, start, wait }
import ../share/values { NewPart }
import ./account { joined, signed_in }
import ./explaining { order_rows }
import ./main { play }
import ./news { reading }
import ./notices { declaring, replacing }
import ./parts { add_part, column, edit_part }
import ./people { invited }
import ./sample { with_sample }

with scenarios

fn typed(lines: [(Text, Int)]) -> List<TypedLine> {
  lines.map(((number, quantity)) => TypedLine { number, quantity })
}

// Returns the list's id.
pub fn save_list(buyer: TestClient, name: Str, lines: [(Text, Int)]) -> Text {
  buyer.send(Server.lists.create(name, typed(lines)))
}

fn lines_of(buyer: TestClient, id: Text) -> List<Text> {
  buyer.send(Server.lists.open(id)).lines.map(line => "{line.quantity} {line.number}")
}

test "nobody else can see or change a list, not even an editor or an admin" {
  play(() => {
    (admin, ann) = (with_sample(), joined("ann"))
    id = save_list(ann, "Pumps", [("BRG-204", 4)])
    list = ann.send(Server.lists.open(id))
    line = TypedLine { number: "BRG-204", quantity: 4 }
    for other in [joined("bo"), invited("ed", :editor).0, admin] {
      expect other.send(Server.lists.mine()).is_empty()
      statuses = [
        other.post_call(Server.lists.open(id)).status(),
        other.post_call(Server.lists.rename(id, Edit.of("Pumps", "Mine"))).status(),
        other.post_call(Server.lists.add_lines(id, [copy line])).status(),
        other.post_call(Server.lists.change_line(id, 1, Edit.of(line, line))).status(),
        other.post_call(Server.lists.remove_line(id, Seen.of(list.lines[0]))).status(),
        other.post_call(reading(id, notices: [1])).status(),
        other.post_call(Server.lists.correct(id, "BRG-204", "X")).status(),
        other.post_call(Server.lists.delete(id, Seen.of(list.revision))).status(),
      ]
      expect statuses.all(status => status == 404)
    }

    expect anonymous().send(Server.lists.open(id)) fails e and e.kind is :signed_out
    expect ann.send(Server.lists.open(id)) == list
  })
}

test "a screen that's out of date can't overwrite or delete what it hasn't shown" {
  play(() => {
    ann = joined("ann")
    id = save_list(ann, "Pumps", [("a", 4), ("b", 1)])
    stale = ann.send(Server.lists.open(id))
    was = TypedLine { number: "A", quantity: 4 }
    _ = ann.send(Server.lists.change_line(id, 1, Edit.of(was, TypedLine {
      number: "c",
      quantity: 9,
    })))

    expect ann.send(Server.lists.change_line(id, 1, Edit.of(was, TypedLine {
      ..was,
      quantity: 5,
    }))) fails e and e.code == "changed_elsewhere"

    expect ann.send(Server.lists.remove_line(id, Seen.of(stale.lines[0]))) fails e
      and e.code == "changed_elsewhere"
    expect ann.send(Server.lists.delete(id, Seen.of(stale.revision))) fails e
      and e.code == "changed_elsewhere"

    _ = ann.send(Server.lists.rename(id, Edit.of("Pumps", "Valves")))
    expect ann.send(Server.lists.rename(id, Edit.of("Pumps", "Seals"))) fails e
      and e.code == "changed_elsewhere"

    // A line that's added later never takes a removed one's id.
    ann.send(Server.lists.remove_line(id, Seen.of(stale.lines[1])))
    ann.send(Server.lists.add_lines(id, typed([("b", 1)])))
    expect ann.send(Server.lists.remove_line(id, Seen.of(stale.lines[1]))) fails e
      and e.message == "That line has been removed from the list."
    expect lines_of(ann, id) == ["9 C", "1 B"]
  })
}

test "lines that are added from three devices at once are all kept, through a restart" {
  play(() => {
    ann = joined("ann")
    id = save_list(ann, "Pumps", [])
    simulate(only: [], () => {
      _ = tasks.map_index(3, i => ann.post_call(Server.lists.add_lines(id, typed([("P{i}", 1)]))))
    })

    kill()
    start([])
    expect lines_of(ann, id).sorted() == ["1 P0", "1 P1", "1 P2"]
  })
}

test "a buyer can keep 100 lists of 1,000 lines, and is told when they have no more room" {
  set_time_limit(2m)
  play(() => {
    ann = joined("ann")
    id = save_list(ann, "Long", List.filled_by(1000, i => ("P{i}", 1)))
    expect ann.send(Server.lists.add_lines(id, typed([("A", 1)]))) fails e
      and e.message == "A list can have 1,000 lines, and this one would have 1,001."
    for i in 1..100 { _ = save_list(ann, "List {i}", []) }
    expect save_list(ann, "Too many", []) fails e and e.message.contains("up to 100 lists")
    _ = save_list(joined("bo"), "Someone else's", [])
  })
}

// ## Through the page

test "a buyer pastes an old list, corrects it, and gets one combined order" with test_tabs {
  play(() => {
    _ = with_sample()
    ann = joined("ann")
    tab = ann.open_tab("/")
    tab.click("Paste your first list")
    tab.type("Name", "Pump house")
    tab.type("Parts and quantities", "kit-p200, 2\nBRG-204, three")
    tab.click("Save and find current parts")
    expect tab.texts(css(".problems li"))
      == ["Line 2: “three” has to be a whole number, in digits alone."]
    expect tab.is_visible("Nothing was saved. Correct or delete 1 line first.")

    tab.type("Parts and quantities", "BRG 204\nSEAL-20,3")
    tab.click("Save and find current parts")
    expect tab.texts(css(".problems li")) == ["Line 1: Write a part number, a comma, a quantity."]
    expect ann.send(Server.lists.mine()).is_empty()

    tab.type(
      "Parts and quantities",
      "kit-p200, 2\nBRG-204, 3\nBRG-6204-2RS, 1\nBRG-204, 1\nSW-HG-3, 2\nX9, 5",
    )
    expect tab.is_visible("6 lines read") and tab.texts(css(".preview li"))[0] == "KIT-P200 × 2"
    tab.set_network(each(:ok, :lost_reply(1)), only: "/_calls/lists/create")
    tab.click("Save and find current parts")
    wait(45s)
    expect ann.send(Server.lists.mine()).size == 1

    // Rounded up one at a time, the four lines that have bearings would take four packs.
    expect order_rows(tab) == [
      "BLT-M8-30-ZN: 16 50 1 34",
      "BRG-6204-2RS: 9 10 1 1",
      "ORG-20-FKM: 8 25 1 17",
      "SEAL-20-M: 2 2 1 0",
      "WSH-M8: 16 200 1 184",
    ]
    expect tab.texts(css(".sources"))[1] == "4 for KIT-P200 + 4 for BRG-204 + 1 as listed"
    expect tab.texts(css(".gaps li"))
      == ["2 × SW-HG-3 is discontinued, and nothing replaces it.", "5 × X9 isn't in the catalog."]
  })
}

test "README.md's list comes to its order" with test_tabs {
  play(() => {
    tab = with_sample().open_tab("/")
    tab.click("New list")
    tab.type("Name", "Pump overhaul")
    tab.paste("Parts and quantities", "KIT-P200, 3\nBRG-204, 4")
    tab.click("Save and find current parts")
    expect order_rows(tab) == [
      "BLT-M8-30-ZN: 24 50 1 26",
      "BRG-6204-2RS: 10 10 1 0",
      "ORG-20-FKM: 12 25 1 13",
      "SEAL-20-M: 3 2 2 1",
      "WSH-M8: 24 200 1 176",
    ]
    expect tab.texts(css(".stats dd")) == ["2", "2 replaced", "5", "6", "216"]
  })
}

test "a new list shows its first problems and its first lines, and counts the rest" with test_tabs {
  play(() => {
    tab = with_sample().open_tab("/lists/new")
    tab.type("Name", "Washers")
    tab.paste("Parts and quantities", "WSH-M8, 1\n".repeat(13) + "FLT-10, two\n".repeat(10))
    problems =
      List.filled_by(8, i => "Line {14 + i}: “two” has to be a whole number, in digits alone.")
    expect tab.texts(css(".problems li")) == problems + ["And 2 more."]
    expect tab.is_visible("13 lines read") and tab.is_visible("And 1 more.")
    expect tab.texts(css(".preview li")) == List.filled(12, Text("WSH-M8 × 1"))
    tab.click("Save and find current parts")
    expect tab.is_visible("Nothing was saved. Correct or delete 10 lines first.")
  })
}

test "a list whose price may have moved its quantity isn't saved until that's quoted"
    with test_tabs {
  play(() => {
    admin = with_sample()
    tab = admin.open_tab("/lists/new")
    tab.type("Name", "Seals")
    tab.paste("Parts and quantities", "Part,Price,Qty,Note\nSEAL-20-M,$1,200,5")
    tab.click("Save and find current parts")
    expect admin.send(Server.lists.mine()).is_empty()
    expect tab.texts(css(".problems li")) == [
      "Line 2: If “$1,200” is one number, take out its comma. If not, put a space after it, or paste the cells from a spreadsheet.",
    ]

    tab.type("Parts and quantities", "Part,Price,Qty,Note\nSEAL-20-M,\"$1,200\",5,")
    tab.click("Save and find current parts")
    expect order_rows(tab) == ["SEAL-20-M: 5 2 3 1"]
  })
}

test "a list is read from a file, and its figures add up" with test_tabs {
  play(() => {
    admin = with_sample()
    _ = admin.send(declaring("ADP-12-34", :discontinued))
    tab = admin.open_tab("/lists/new")
    tab.type("Name", "Valves")
    tab.add_file(
      "old.csv",
      "text/csv",
      "Qty;Note;Part\r\n9;Inlet;VLV-12-G\r\n13;;FLT-10\r\n1;;SW-HG-3\r\n",
    )
    tab.drop_files("Parts and quantities", ["old.csv"])
    tab.click("Save and find current parts")
    expect order_rows(tab) == ["FLT-10: 13 6 3 5", "VLV-34-B: 9 4 3 3"]
    expect tab.texts(css(".stats dd")) == ["3", "1 replaced", "2", "6", "8"]
    expect tab.texts(css(".gaps li"))[0]
      == "18 × ADP-12-34 is discontinued, and nothing replaces it. That's 18 for VLV-12-G."
  })
}

test "in every box for pasting, lines only go if the person agrees, and no file is skipped"
    with test_tabs {
  set_time_limit(3m)
  (screen, typed_first, file_count) =
    (each("new list", "more lines", "import"), each("", "A,1"), each(1, 2))
  play(() => {
    admin = signed_in("admin")
    tab = admin.open_tab(match screen {
      "new list" => "/lists/new"
      "more lines" => "/lists/{save_list(admin, "Pumps", [])}?show=lines"
      else => "/parts"
    })

    if screen != "new list" {
      tab.click(if screen == "import" { "Import" } else { "Paste more" })
    }

    box = css("textarea")
    tab.type(box, typed_first)
    names: List<Text> = List.filled_by(file_count, i => "{i}.csv")
    for name in names { tab.add_file(name, "text/csv", "B,2") }
    tab.drop_files(box, names)
    if file_count > 1 {
      expect tab.is_visible("Read one file at a time.") and tab.value(box) == typed_first
      return
    }

    if not typed_first.is_empty() {
      expect tab.value(box) == typed_first
      tab.click("Keep them")
      expect tab.value(box) == typed_first
      tab.drop_files(box, names)
      tab.click("Replace them")
    }

    expect tab.value(box) == "B,2"
  })
}

test "the first screen has a buyer's own lists, with the latest first" with test_tabs {
  play(() => {
    _ = with_sample()
    (ann, bo) = (joined("ann"), joined("bo"))
    _ = save_list(ann, "Kits", [("KIT-P200", 1), ("BRG-204", 1)])
    wait(24h)
    _ = save_list(ann, "Odds", [("SW-HG-3", 1), ("X9", 1), ("FLT-10", 1)])
    secret = save_list(bo, "Bo's", [])
    tab = ann.open_tab("/")
    expect column(tab, 1) == ["Odds", "Kits"] and column(tab, 2) == ["2 left out", "Ready to order"]
    expect column(tab, 3) == ["3", "2"] and column(tab, 4) == ["1", "5"]
    expect column(tab, 5) == ["Mar 2, 2027", "Mar 1, 2027"]
    tab.visit("/lists/{secret}")
    expect tab.is_visible("You have no such list. It may have been deleted.")
  })
}

test "each line has its own steps, and the order follows the buyer's changes" with test_tabs {
  play(() => {
    _ = with_sample()
    ann = joined("ann")
    tab = ann.open_tab("/lists/{save_list(ann, "Pumps", [("BRG-204", 4), ("FLT-10", 1)])}")
    tab.click("Your list, step by step")
    expect tab.texts(css(".asked .badge")) == ["Replaced", "Current"]
    expect tab.texts(css(".asked .muted"))
      == ["Ball bearing, 20 × 47 mm, open", "Oil filter element, 25 micron"]
    expect tab.texts(css(".why"))[1]
      == "The sealed bearing lasts longer in wet service. Notice 8, Mar 1, 2027"
    expect tab.texts(css(".line:first-child .substitution"))
      == ["4 × BRG-204 → 4 × BRG-6204-Z", "4 × BRG-6204-Z → 4 × BRG-6204-2RS"]
    expect tab.count(css(".line:last-child .substitution")) == 0

    tab.click("Change BRG-204")
    tab.type("Quantity", "11")
    tab.click("Save")
    tab.click("Remove FLT-10")
    tab.click("Remove")
    tab.type("Quantity to add", "3")
    tab.type("Part to add", "seal-20-m")
    tab.press("enter")
    expect tab.value("Part to add") == "" and tab.value("Quantity to add") == "1"
    tab.click("Paste more")
    tab.type("Parts and quantities", "BRG-6204-Z 9\nWSH-M8 201")
    tab.click("Add 2 lines")
    expect tab.texts(css(".asked .pieces"))
      == ["11 × BRG-204", "3 × SEAL-20-M", "9 × BRG-6204-Z", "201 × WSH-M8"]

    tab.click("What to order")
    expect order_rows(tab)
      == ["BRG-6204-2RS: 20 10 2 0", "SEAL-20-M: 3 2 2 1", "WSH-M8: 201 200 2 199"]
  })
}

test "a buyer starts an empty list, renames it and deletes it" with test_tabs {
  play(() => {
    tab = joined("ann").open_tab("/lists/new")
    tab.type("Name", "Pumps")
    tab.click("Save and find current parts")
    expect tab.is_visible("This list has no lines yet.")
    tab.click("More")
    tab.click("Rename")
    tab.type("Name", "Valves")
    tab.click("Save")
    expect tab.texts(css("h1")) == ["Valves"]
    tab.click("More")
    tab.click("Delete")
    tab.click("Delete list")
    expect tab.is_visible("Bring an old parts list")
  })
}

test "a list is deleted from My lists, but not if another tab has just changed it" with test_tabs {
  play(() => {
    ann = joined("ann")
    (id, _) = (save_list(ann, "Pumps", [("A", 1)]), save_list(ann, "Seals", []))
    tab = ann.open_tab("/")
    tab.click("Delete Pumps")
    expect tab.is_visible("Delete “Pumps”?")
    tab.click("Cancel")

    // The page may or may not have heard of the new name by the time that it's asked to delete.
    (is_asking, has_heard) = (each(false, true), each(false, true))
    if is_asking { tab.click("Delete Pumps") }
    if not has_heard { tab.set_network(:offline) }

    _ = ann.send(Server.lists.rename(id, Edit.of("Pumps", "Valves")))
    wait(5s)
    if not is_asking {
      tab.click(if has_heard { "Delete Valves" } else { "Delete Pumps" })
    }

    tab.click("Delete list")
    tab.set_network(:ok)
    wait(10s)
    expect column(tab, 1) == ["Valves", "Seals"] and tab.has_text(css("body"), "changed")

    wait(1s)
    tab.click("Delete Valves")
    tab.click("Delete list")
    expect column(tab, 1) == ["Seals"]
  })
}

test "a search of My lists can still be cleared once deleting has left only a few" with test_tabs {
  play(() => {
    ann = joined("ann")
    for i in 0..11 {
      _ = save_list(ann, "{if i < 2 { "Pumps" } else { "Seals" }} {i}", [])
    }

    tab = ann.open_tab("/")
    tab.type(css("input[type=search]"), "pumps")
    tab.click("Delete Pumps 0")
    tab.click("Delete list")
    expect column(tab, 1) == ["Pumps 1"]
    tab.type(css("input[type=search]"), "")
    expect column(tab, 1).size == 10
  })
}

test "a number with other punctuation is only ordered once the buyer confirms it" with test_tabs {
  play(() => {
    _ = with_sample()
    ann = joined("ann")
    id = save_list(ann, "Pumps", [("brg 204", 4), ("FLT-10", 1), ("BRG 204", 7), ("SW-HG-3", 1)])
    tab = ann.open_tab("/lists/{id}")
    expect order_rows(tab) == ["FLT-10: 1 6 1 5"]
    expect tab.texts(css(".gaps button")) == ["Change it to BRG-204"]
    tab.click("Change it to BRG-204")
    expect order_rows(tab) == ["BRG-6204-2RS: 11 10 2 9", "FLT-10: 1 6 1 5"]
  })
}

test "the downloaded order has the packs and what's left out, and no formula" with test_tabs {
  play(() => {
    admin = with_sample()
    add_part(admin, "ZED", 4, "=1+1")
    lines: List<(Text, Int)> = [("BRG-204", 1205), ("ZED", 5), ("SW-HG-3", 2), ("X9", 1)]
    tab = admin.open_tab("/lists/{save_list(admin, "Pumps", lines)}")
    tab.click("Download order")
    file = copy tab.downloads()[0]
    expect file.name == "Pumps.csv"
    expect csv.rows(file.text(), ',').map(row => row.join("|")) == [
      "Part|Description|Needed|Pack size|Packs to order|Surplus|Note",
      "BRG-6204-2RS|Ball bearing, 20 × 47 mm, rubber sealed|1205|10|121|5|1,205 for BRG-204",
      "ZED|'=1+1|5|4|2|3|5 as listed",
      "SW-HG-3|Mercury level switch|2||||Left out: Discontinued",
      "X9||1||||Left out: Not in the catalog",
    ]
  })
}

test "the order of the longest list has every row, with no pages" with test_tabs {
  set_time_limit(3m)
  play(() => {
    admin = with_sample()
    parts = List.filled_by(999, i => NewPart {
      number: "Z{i.zero_pad(3)}",
      description: "A part",
      pack_size: 2,
    })

    _ = admin.send(Server.parts.add_many(parts))
    lines = parts.map(part => (Text(part.number), 3)) + [("KIT-P200", 1)]
    tab = admin.open_tab("/lists/{save_list(admin, "Long", lines)}")
    rows = order_rows(tab)
    expect rows.size == 1004 and rows[1003] == "Z998: 3 2 2 1"
  })
}

test "a line that comes to too many pieces is reported everywhere, and spoils no other"
    with test_tabs {
  play(() => {
    admin = with_sample()
    _ = admin.send(replacing("FLT-10", [("KIT-P200", 1000)]))
    _ = save_list(admin, "Huge", [("FLT-10", 1_000_000), ("WSH-M8", 1)])
    tab = admin.open_tab("/")
    expect column(tab, 2) == ["1 left out"]
    tab.click("Huge")
    expect order_rows(tab) == ["WSH-M8: 1 200 1 199"]
    expect tab.texts(css(".gaps li"))
      == ["1,000,000 × FLT-10 comes to more than a billion pieces of one part."]
    tab.click("Download order")
    expect tab.downloads()[0].text().contains("1000000,,,,Left out: Comes to too many pieces")
    tab.click("Your list, step by step")
    expect tab.has_text(css(".line:first-child"), "more than a billion pieces")
  })
}

// TOP is replaced by 20 parts, each of those by the same 20 others, and those by 20 more. So a line
// of TOP has 41 steps, which name 861 parts.
pub fn with_wide_kit() -> TestClient {
  admin = signed_in("admin")
  layers = List.filled_by(3, layer => List.filled_by(20, i => "L{layer}-{i}"))
  for number in layers.flat_map(it => it) + ["TOP"] { add_part(admin, number) }
  for i, layer in layers {
    for number in if i == 0 { ["TOP"] } else { layers[i - 1] } {
      _ = admin.send(replacing(number, layer.map(it => (copy it, 1))))
    }
  }

  admin
}

test "a list with too many steps says so, and keeps its lines so that it can be split"
    with test_tabs {
  set_time_limit(5m)
  play(() => {
    admin = with_wide_kit()
    id = save_list(admin, "Kits", List.filled(697, ("TOP", 1)) + [("X9", 5)])
    edit_part(admin, "L2-19", 5)
    tab = admin.open_tab("/")
    expect tab.texts(css(".badge")) == ["Too many steps", "1 new change"] and column(tab, 4) == [""]
    tab.click("Kits")
    expect tab.is_visible("This list has too many steps to show")
    expect tab.texts(css(".news h3")) == ["L2-19 has a new pack size"]
    expect tab.has_text(css(".gaps"), "Split it") and not tab.is_visible("Download order")
    expect tab.texts(css(".asked"))[696..] == ["1 × TOP", "5 × X9"]

    tab.click("Remove X9")
    tab.click("Remove")
    expect tab.count(css(".line")) == 697

    // A scene's CPU limit is too tight for a list that's just within the limit. test/ has those.
    admin.send(Server.lists.correct(id, "TOP", "L2-0"))
    expect scenarios.becomes_true(10s, () => order_rows(tab) == ["L2-0: 697 1 697 0"])
  })
}

// Each is on a list for 1,000,000 pieces. FLT-10 is replaced by 1,000 kits.
table LeftOut       | number: Str  | reason: Str {
  unknown           | "X9"         | "in the catalog"
  discontinued      | "SW-HG-3"    | "nothing replaces it"
  ends_discontinued | "GSK-50-ASB" | "nothing replaces it"
  too_large         | "FLT-10"     | "more than a billion pieces"
}

test "whichever view of a list is printed, it says why a line is left out" with test_tabs {
  set_time_limit(3m)
  play(() => {
    admin = with_sample()
    _ = admin.send(replacing("FLT-10", [("KIT-P200", 1000)]))
    _ = admin.send(declaring("GSK-50-GR", :discontinued))
    for case in LeftOut.all {
      id = save_list(admin, "Odd", [(Text(case.number), 1_000_000)])
      for show in ["order", "lines"] {
        tab = admin.open_tab("/lists/{id}?show={show}")
        tab.set_printing(true)
        expect tab.has_text(css("main"), case.reason)
        tab.close()
      }
    }
  })
}
