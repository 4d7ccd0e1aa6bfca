import calls { ExportCall, Seen }
import tasks
import test_tabs { BrowserTab, css }
import server/scenarios { TestClient, becomes_true, kill, start, wait }
import ../share/values { TypedLine }
import ./account { joined, signed_in }
import ./explaining { order_rows }
import ./importing { publishing }
import ./lists { save_list, with_wide_kit }
import ./main { play }
import ./notices { declaring, replacing }
import ./parts { add_part, column, delete_part, edit_part, editor_with }
import ./people { invited }
import ./sample { with_sample }
import ./state { Change, Part, State }
import ./upgrading { PartsListV1, upgrade_list }

with scenarios

// "Mark as read", from a screen that showed just these.
pub fn reading(list_id: Text, notices: List<Int> = [], changes: List<Int> = []) -> ExportCall<()> {
  Server.lists.mark_read(list_id, Cards { notices, changes })
}

test "an open list follows a new notice, and says so until the buyer has read it" with test_tabs {
  play(() => {
    (admin, ann) = (with_sample(), joined("ann"))
    id = save_list(ann, "Pumps", [("BRG-204", 7)])
    (tab, home) = (ann.open_tab("/lists/{id}"), ann.open_tab("/"))
    _ = admin.send(declaring("FLT-10", :discontinued))
    wait(2s)
    expect tab.count(css(".news")) == 0

    _ = admin.send(replacing("BRG-6204-2RS", [("WSH-M8", 30)]))
    expect becomes_true(5s, () => tab.is_visible("1 new notice affects this list"))
    expect tab.texts(css(".news h3")) == ["BRG-6204-2RS is replaced by 30 × WSH-M8"]
    expect order_rows(tab) == ["WSH-M8: 210 200 2 190"]
    expect becomes_true(5s, () => home.is_visible("1 new notice"))

    wait(1s)
    tab.click("Mark as read")
    expect tab.count(css(".news")) == 0
    expect becomes_true(5s, () => not home.is_visible("1 new notice"))
  })
}

test "marking notices as read never hides one that the buyer hasn't been shown" {
  play(() => {
    (admin, ann) = (with_sample(), joined("ann"))
    id = save_list(ann, "Pumps", [("BRG-204", 7), ("FLT-10", 1)])
    shown = admin.send(declaring("FLT-10", :discontinued))
    comeback = admin.send(declaring("BRG-6204-Z", :current, seen: 8))
    expect ann.send(Server.lists.open(id)).notices.map(it => it.id) == [comeback, shown]
    ann.send(reading(id, notices: [shown]))
    ann.send(reading(id, notices: [0]))
    expect ann.send(Server.lists.open(id)).notices.map(it => it.id) == [comeback]

    ann.send(reading(id, notices: [comeback, 999]))
    later = admin.send(declaring("FLT-10", :current, seen: shown))
    expect ann.send(Server.lists.open(id)).notices.map(it => it.id) == [later]
  })
}

test "marking as read never hides an older notice that has only just become news" {
  play(() => {
    (admin, ann) = (with_sample(), joined("ann"))
    id = save_list(ann, "Pumps", [("FLT-10", 1)])
    older = admin.send(declaring("WSH-M8", :discontinued))
    shown = admin.send(declaring("FLT-10", :discontinued))
    ann.send(Server.lists.add_lines(id, [TypedLine { number: "WSH-M8", quantity: 1 }]))
    ann.send(reading(id, notices: [shown]))
    expect ann.send(Server.lists.open(id)).notices.map(it => it.id) == [older]
  })
}

test "a buyer is told of a notice that makes a line too large, however far along its chain" {
  play(() => {
    (admin, ann) = (with_sample(), joined("ann"))
    id = save_list(ann, "Kits", [("KIT-P200", 1_000_000)])
    notice = admin.send(replacing("WSH-M8", [("FLT-10", 1000)]))
    list = ann.send(Server.lists.open(id))
    expect list.order?.lines[0].is_too_large == true and list.notices.map(it => it.id) == [notice]
    expect ann.send(Server.lists.mine())[0].notice_count == 1
  })
}

test "marking as read isn't a change to the list, so an older My lists can still delete it" {
  play(() => {
    (admin, ann) = (with_sample(), joined("ann"))
    id = save_list(ann, "Pumps", [("FLT-10", 1)])
    notice = admin.send(declaring("FLT-10", :discontinued))
    before = copy ann.send(Server.lists.mine())[0]
    wait(24h)
    ann.send(reading(id, notices: [notice]))
    expect ann.send(Server.lists.mine()).map(it => (it.notice_count, it.changed_at))
      == [(0, before.changed_at)]
    ann.send(Server.lists.delete(id, Seen.of(before.revision)))
    expect ann.send(Server.lists.mine()).is_empty()
  })
}

// ## Changes to parts

test "a buyer is told that their oil filter was deleted, and is now a float switch" with test_tabs {
  play(() => {
    (admin, (ed, _), ann) = (signed_in("admin"), invited("ed", :editor), joined("ann"))
    add_part(admin, "FLT-10", 10, "Oil filter")
    tab = ann.open_tab("/lists/{save_list(ann, "Pumps", [("FLT-10", 12)])}")
    expect order_rows(tab) == ["FLT-10: 12 10 2 8"] and tab.count(css(".news")) == 0

    delete_part(admin, "FLT-10")
    wait(24h)
    expect tab.texts(css(".gaps li")) == ["12 × FLT-10 isn't in the catalog."]
    expect tab.is_visible("1 new change affects this list")

    add_part(ed, "FLT-10", 1, "Float switch")
    wait(5s)
    expect order_rows(tab) == ["FLT-10: 12 1 12 0"]
    expect tab.texts(css(".news h3")) == ["FLT-10 was entered again", "FLT-10 was deleted"]
    expect tab.texts(css(".news dd")) == [
      "Not in the catalog",
      "Float switch · Sold singly",
      "Oil filter · Packs of 10",
      "Not in the catalog",
    ]
    expect tab.texts(css(".news footer")) == ["Mar 2, 2027 · ed", "Mar 1, 2027 · Admin"]
    expect column(ann.open_tab("/"), 2)[0].ends_with("2 new changes")
  })
}

test "a change's number links to its part, while that's in the catalog" with test_tabs {
  play(() => {
    admin = editor_with(["3/4-A #1", "B"])
    id = save_list(admin, "Pumps", [("3/4-A #1", 1), ("B", 1)])
    edit_part(admin, "B", 5)
    for number in ["3/4-A #1", "B"] { delete_part(admin, number) }
    add_part(admin, "3/4-A #1", 1, "Valve")
    tab = admin.open_tab("/lists/{id}")
    tab.click("Show all 4")
    expect tab.texts(css(".news .part-number")) == ["3/4-A #1", "B", "3/4-A #1", "B"]
    expect tab.texts(css(".news a")) == ["3/4-A #1", "3/4-A #1"]
    tab.click(css(".news article:first-of-type a"))
    expect tab.is_visible("Valve · Sold singly")
  })
}

test "a new pack size is news to just the older lists that lead to its part" with test_tabs {
  play(() => {
    (admin, ann) = (signed_in("admin"), joined("ann"))
    for number in ["OLD-1", "BRG-204", "VLV-12"] { add_part(admin, number, 10) }
    _ = admin.send(replacing("OLD-1", [("BRG-204", 2)]))
    _ = save_list(ann, "Valves", [("VLV-12", 1)])
    tab = ann.open_tab("/lists/{save_list(ann, "Pumps", [("OLD-1", 6)])}")
    expect order_rows(tab) == ["BRG-204: 12 10 2 8"]

    edit_part(admin, "BRG-204", 500)
    _ = save_list(ann, "Later", [("BRG-204", 1)])
    wait(5s)
    expect order_rows(tab) == ["BRG-204: 12 500 1 488"]
    expect tab.texts(css(".news h3")) == ["BRG-204 has a new pack size"]
    expect tab.texts(css(".news dd")) == ["A part · Packs of 10", "A part · Packs of 500"]
    expect ann.send(Server.lists.mine()).map(it => it.change_count) == [0, 1, 0]
  })
}

test "a change that comes just before Mark as read is still news after a restart" with test_tabs {
  play(() => {
    (admin, ann) = (signed_in("admin"), joined("ann"))
    for number in ["OLD-1", "BRG-204"] { add_part(admin, number, 10) }
    _ = admin.send(replacing("OLD-1", [("BRG-204", 2)]))
    id = save_list(ann, "Pumps", [("OLD-1", 6)])
    edit_part(admin, "BRG-204", 500)
    tab = ann.open_tab("/lists/{id}")
    tab.set_network(:offline)
    edit_part(admin, "BRG-204", 50)
    tab.click("Mark as read")
    tab.set_network(:ok)
    wait(30s)
    kill()
    start([])
    tab.reload()
    expect tab.texts(css(".news dd")) == ["A part · Packs of 500", "A part · Packs of 50"]
    tab.click("Mark as read")
    expect tab.count(css(".news")) == 0
  })
}

test "two editors' changes at the same time as Mark as read are both still news" {
  play(() => {
    (admin, (ed, _), ann) = (signed_in("admin"), invited("ed", :editor), joined("ann"))
    for number in ["A", "B"] { add_part(admin, number) }
    id = save_list(ann, "Pumps", [("A", 1), ("B", 1)])
    edit_part(admin, "A", 2)
    simulate(only: [], () => {
      _ = tasks.map_index(3, i => match i {
        0 => ann.send(reading(id, changes: [1]))
        1 => edit_part(admin, "A", 3)
        else => delete_part(ed, "B")
      })
    })

    changes = ann.send(Server.lists.open(id)).changes
    expect changes.map(it => it.id) == [3, 2]
      and changes.map(it => it.number).sorted() == ["A", "B"]
  })
}

test "a change to a part is news once a line's number is corrected to it" with test_tabs {
  play(() => {
    (admin, ann) = (with_sample(), joined("ann"))
    id = save_list(ann, "Washers", [("WSH M8", 450)])
    edit_part(admin, "WSH-M8", 100, "Flat washer, M8, stainless")
    tab = ann.open_tab("/lists/{id}")
    expect tab.count(css(".news")) == 0
    tab.click("Change it to WSH-M8")
    expect cards(tab) == ["WSH-M8 has a new pack size"]
    expect order_rows(tab) == ["WSH-M8: 450 100 5 50"]
  })
}

test "a number's first entry isn't news, and nor is saving the same details" {
  play(() => {
    (admin, ann) = (signed_in("admin"), joined("ann"))
    id = save_list(ann, "Pumps", [("NEW-1", 3)])
    add_part(admin, "NEW-1", 2)
    edit_part(admin, "NEW-1", 2)
    list = ann.send(Server.lists.open(id))
    expect list.order?.rows[0].packs == 2 and list.changes.is_empty() and list.notices.is_empty()
  })
}

test "the sample announces a number that was once deleted" {
  play(() => {
    admin = signed_in("admin")
    add_part(admin, "FLT-10")
    delete_part(admin, "FLT-10")
    id = save_list(admin, "Pumps", [("FLT-10", 3), ("WSH-M8", 1)])
    admin.send(Server.sample.load())
    expect admin.send(Server.lists.open(id)).changes.map(it => it.became?.pack_size) == [6]
  })
}

test "notices and changes are shown and counted together, newest first" with test_tabs {
  play(() => {
    admin = editor_with(["A", "B"])
    id = save_list(admin, "Pumps", [("A", 1)])
    edit_part(admin, "A", 1, "Bolt")
    wait(1m)
    _ = admin.send(replacing("A", [("B", 2)]))
    wait(1m)
    edit_part(admin, "B", 5, "Stud")
    tab = admin.open_tab("/")
    expect tab.is_visible("3 new notices and changes")
    tab.visit("/lists/{id}")
    expect tab.texts(css(".news h2")) == ["3 new notices and changes affect this list"]
    expect tab.texts(css(".news h3")) == [
      "B has a new description and pack size",
      "A is replaced by 2 × B",
      "A has a new description",
    ]
    tab.click("Mark as read")
    expect tab.count(css(".news")) == 0
  })
}

// ## Folding

// Ann has a list of OLD-1 to OLD-60, and then a sheet replaces each by WSH-M8, in that order.
// Returns the editor, Ann and the list's address.
fn with_sixty_notices() -> (TestClient, TestClient, Text) {
  (admin, ann) = (signed_in("admin"), joined("ann"))
  add_part(admin, "WSH-M8", 25)
  id = save_list(ann, "Washers", List.filled_by(60, i => ("OLD-{i + 1}", 1)))
  rows = List.filled_by(60, i => "OLD-{i + 1},Old washer,WSH-M8,1,")
  _ = admin.send(publishing(admin, rows.map(it => it[..])))
  (admin, ann, "/lists/{id}")
}

fn cards(tab: BrowserTab) -> List<Text> { tab.texts(css(".news h3")) }

fn buttons(tab: BrowserTab) -> List<Text> { tab.texts(css(".news button")) }

// The cards of that sheet's notices, from the first of these numbers down to the second.
fn old_cards(newest: Int, oldest: Int) -> List<Text> {
  List.filled_by(newest - oldest + 1, i => "OLD-{newest - i} is replaced by 1 × WSH-M8")
}

test "a list opens with its newest three cards, and its figures on the first screen"
    with test_tabs {
  play(() => {
    (_, ann, address) = with_sixty_notices()
    tab = ann.open_tab(address)
    tab.resize(1280, 800)
    expect tab.is_visible("60 new notices affect this list")
    expect cards(tab) == old_cards(60, 58) and buttons(tab) == ["Mark as read", "Show all 60"]
    expect tab.bounding_box("Show all 60").y > tab.bounding_boxes(css(".news article"))[2].y
    figure = tab.bounding_boxes(css(".stats dd"))[0]
    expect figure.y + figure.height <= 800.0
    expect order_rows(tab) == ["WSH-M8: 60 25 3 15"]
  })
}

test "a buyer unfolds the news for both tabs, and folds it, and nothing is saved" with test_tabs {
  play(() => {
    (_, ann, address) = with_sixty_notices()
    id = ann.send(Server.lists.mine())[0].id
    (tab, saved) = (ann.open_tab(address), ann.send(Server.lists.open(id)))
    tab.click("Show all 60")
    expect cards(tab) == old_cards(60, 1) and buttons(tab) == ["Mark as read", "Show fewer"]
    expect tab.is_visible("60 new notices affect this list")
    expect order_rows(tab) == ["WSH-M8: 60 25 3 15"] and tab.address() == address

    tab.click("Your list, step by step")
    expect cards(tab) == old_cards(60, 1) and tab.count(css(".line")) == 60
    tab.click("Show fewer")
    expect cards(tab) == old_cards(60, 58) and buttons(tab) == ["Mark as read", "Show all 60"]
    tab.click("What to order")
    expect order_rows(tab) == ["WSH-M8: 60 25 3 15"] and ann.send(Server.lists.open(id)) == saved
  })
}

test "a list is folded again after a reload, or a visit elsewhere" with test_tabs {
  way = each("reload", "link", "back")
  play(() => {
    (_, ann, address) = with_sixty_notices()
    tab = ann.open_tab(address)
    tab.click("Show all 60")
    if way == "reload" { tab.reload() } else { tab.click("My lists") }
    if way == "link" { tab.click("Washers") }
    if way == "back" { tab.back() }
    expect cards(tab) == old_cards(60, 58) and tab.is_visible("60 new notices affect this list")
    tab.click("My lists")
    expect tab.is_visible("60 new notices")
  })
}

test "more news leaves an open list as folded or unfolded as it was" with test_tabs {
  play(() => {
    (admin, ann, address) = with_sixty_notices()
    (folded, unfolded) = (ann.open_tab(address), ann.open_tab(address))
    unfolded.click("Show all 60")
    edit_part(admin, "WSH-M8", 50)
    wait(5s)
    change: List<Text> = ["WSH-M8 has a new pack size"]
    expect cards(folded) == change + old_cards(60, 59) and folded.is_visible("Show all 61")
    expect cards(unfolded) == change + old_cards(60, 1) and unfolded.is_visible("Show fewer")
    for tab in [folded, unfolded] {
      expect tab.is_visible("61 new notices and changes affect this list")
      expect order_rows(tab) == ["WSH-M8: 60 50 2 40"]
    }
  })
}

test "Mark as read clears all the unfolded news, and later news comes unfolded" with test_tabs {
  play(() => {
    (admin, ann, address) = with_sixty_notices()
    tab = ann.open_tab(address)
    tab.click("Show all 60")
    tab.click("Mark as read")
    expect tab.count(css(".news")) == 0
    expect not ann.open_tab("/").screen().contains("new notice")
    expect ann.send(Server.lists.mine()).map(it => it.notice_count) == [0]

    for size in 1..=4 { edit_part(admin, "WSH-M8", size) }
    wait(5s)
    expect cards(tab).size == 4 and buttons(tab) == ["Mark as read", "Show fewer"]
  })
}

test "Mark as read leaves unread the notices and changes that are folded away" with test_tabs {
  play(() => {
    (admin, ann, address) = with_sixty_notices()
    for size in 1..=4 { edit_part(admin, "WSH-M8", size) }
    tab = ann.open_tab(address)
    tab.click("Mark as read")
    expect tab.is_visible("61 new notices and changes affect this list")
    expect cards(tab) == ["WSH-M8 has a new pack size"] + old_cards(60, 59)
    expect tab.texts(css(".news dd")) == ["A part · Packs of 25", "A part · Sold singly"]

    wait(1s)
    tab.click("Mark as read")
    expect cards(tab) == old_cards(58, 56) and ann.open_tab("/").is_visible("58 new notices")
    tab.click("Show all 58")
    expect cards(tab) == old_cards(58, 1)
  })
}

test "a double click on Mark as read doesn't clear the three cards that come next" with test_tabs {
  play(() => {
    (_, ann, address) = with_sixty_notices()
    tab = ann.open_tab(address)
    tab.double_click("Mark as read")
    wait(2s)
    expect cards(tab) == old_cards(57, 55)
  })
}

test "three cards have no button under them, and a fourth brings one" with test_tabs {
  play(() => {
    (admin, numbers) = (signed_in("admin"), ["A", "B", "C", "D"])
    for number in numbers { add_part(admin, number) }
    tab = admin.open_tab("/lists/{save_list(admin, "Four", numbers.map(it => (Text(it), 1)))}")
    for number in numbers[..3] { _ = admin.send(declaring(number, :discontinued)) }
    wait(5s)
    expect tab.texts(css(".news a")) == ["C", "B", "A"] and buttons(tab) == ["Mark as read"]

    _ = admin.send(declaring("D", :discontinued))
    wait(5s)
    expect tab.texts(css(".news a")) == ["D", "C", "B"]
    expect buttons(tab) == ["Mark as read", "Show all 4"]
  })
}

test "the news of a sheet of 5,000 rows is folded, and can be read to its end" with test_tabs {
  set_time_limit(3m)
  play(() => {
    (admin, ann) = (signed_in("admin"), joined("ann"))
    add_part(admin, "D-5000")
    id = save_list(ann, "Chain", [("D-0", 1)])
    rows = List.filled_by(5000, i => "D-{i},Old,D-{i + 1},1,")
    _ = admin.send(publishing(admin, rows.map(it => it[..])))
    all = List.filled_by(5000, i => "D-{4999 - i} is replaced by 1 × D-{5000 - i}")
    tab = ann.open_tab("/lists/{id}")
    expect cards(tab) == all[..3]
    tab.click("Show all 5,000")
    expect cards(tab) == all
  })
}

test "a list with too many steps folds its news too" with test_tabs {
  set_time_limit(5m)
  play(() => {
    admin = with_wide_kit()
    id = save_list(admin, "Kits", List.filled(697, ("TOP", 1)))
    for i in 1..=4 { edit_part(admin, "L2-{i}", 5) }
    tab = admin.open_tab("/lists/{id}")
    expect tab.is_visible("This list has too many steps to show")
    expect tab.texts(css(".news a")) == ["L2-4", "L2-3", "L2-2"]
    tab.click("Show all 4")
    expect tab.texts(css(".news a")) == ["L2-4", "L2-3", "L2-2", "L2-1"]
  })
}

// ## News that's out of sight for a while

test "a change that a wrong notice hid from Mark as read is news once that's corrected"
    with test_tabs {
  play(() => {
    (admin, ann) = (signed_in("admin"), joined("ann"))
    for number in ["OLD", "NEW", "OTHER"] { add_part(admin, number, 10) }
    first = admin.send(replacing("OLD", [("NEW", 1)]))
    id = save_list(ann, "Pumps", [("OLD", 12)])
    edit_part(admin, "NEW", 500)
    wrong = admin.send(replacing("OLD", [("OTHER", 1)], seen: first))
    tab = ann.open_tab("/lists/{id}")
    expect cards(tab) == ["OLD is replaced by 1 × OTHER"]
    tab.click("Mark as read")
    kill()
    start([])

    _ = admin.send(replacing("OLD", [("NEW", 1)], seen: wrong))
    tab.reload()
    expect cards(tab) == ["OLD is replaced by 1 × NEW", "NEW has a new pack size"]
    expect tab.texts(css(".news dd")) == ["A part · Packs of 10", "A part · Packs of 500"]
    expect ann.open_tab("/").is_visible("2 new notices and changes")
    expect order_rows(tab) == ["NEW: 12 500 1 488"]
    tab.click("Mark as read")
    expect tab.count(css(".news")) == 0
  })
}

test "a notice that was off the list's chain at Mark as read is news once it's back on"
    with test_tabs {
  play(() => {
    (admin, ann) = (signed_in("admin"), joined("ann"))
    for number in ["P", "Q", "R", "S"] { add_part(admin, number) }
    first = admin.send(replacing("P", [("Q", 1)]))
    id = save_list(ann, "Pumps", [("P", 1)])
    _ = admin.send(replacing("Q", [("R", 1)]))
    wrong = admin.send(replacing("P", [("S", 1)], seen: first))
    tab = ann.open_tab("/lists/{id}")
    expect cards(tab) == ["P is replaced by 1 × S"]
    tab.click("Mark as read")

    _ = admin.send(replacing("P", [("Q", 1)], seen: wrong))
    wait(5s)
    expect cards(tab) == ["P is replaced by 1 × Q", "Q is replaced by 1 × R"]
  })
}

fn remove_line(buyer: TestClient, list_id: Text, number: Str) {
  lines = buyer.send(Server.lists.open(list_id)).lines
  line = lines.first_where(it => it.number == number) else panic("the list has that line")
  buyer.send(Server.lists.remove_line(list_id, Seen.of(line)))
}

test "a line that's removed and added again has the news that's unread, and no other"
    with test_tabs {
  play(() => {
    (admin, ann, numbers) = (signed_in("admin"), joined("ann"), ["A", "B", "C", "D", "E"])
    for number in numbers { add_part(admin, number) }
    id = save_list(ann, "Five", numbers.map(it => (Text(it), 1)))
    for number in numbers { edit_part(admin, number, 5) }
    remove_line(ann, id, "A")
    tab = ann.open_tab("/lists/{id}")
    expect tab.texts(css(".news a")) == ["E", "D", "C"]
    tab.click("Mark as read")

    remove_line(ann, id, "E")
    for number in ["A", "E"] {
      ann.send(Server.lists.add_lines(id, [TypedLine { number, quantity: 1 }]))
      tab.reload()
      expect tab.texts(css(".news a")) == ["B", "A"]
    }
  })
}

test "a card that was on show stays read, though the list had just stopped leading to it" {
  play(() => {
    (admin, ann) = (signed_in("admin"), joined("ann"))
    add_part(admin, "A")
    id = save_list(ann, "Pumps", [("A", 1)])
    edit_part(admin, "A", 5)
    notice = admin.send(declaring("A", :discontinued))
    remove_line(ann, id, "A")
    ann.send(reading(id, notices: [notice], changes: [1]))
    ann.send(Server.lists.add_lines(id, [TypedLine { number: "A", quantity: 1 }]))
    expect ann.send(Server.lists.mine()).map(it => (it.notice_count, it.change_count)) == [(0, 0)]
  })
}

test "a list that an earlier release marked as read has the news that it had" {
  var db = State {}
  for i, number in ["A", "B", "C", "D", "E"] {
    db.parts.put(number, Part { description: "A part", pack_size: 1 })
    state.force_notice(edit db, number, :discontinued)
    db.changes.insert(i + 1, Change {
      number,
      was: none,
      became: none,
      editor_id: "ed",
      at: Clock.now(),
    })
  }

  saved = PartsListV1 {
    name: "Old",
    lines: List.filled_by(5, id => Line { id, number: ["A", "B", "C", "D", "E"][id], quantity: 1 }),
    last_read_notice: 3,
    unread_notices: Set.of([2, 4]),
    last_read_change: 4,
    unread_changes: Set.of([1, 3]),
    changed_at: Clock.now(),
  }

  var list = upgrade_list(saved)
  expect unread(db.parts, db.changes, list)
    == Unread { notices: [5, 4, 2], changes: [5, 3, 1], reached: 5 }
  mark_read(db.notices, db.changes, edit list, Cards { notices: [4], changes: [5, 1] })
  expect unread(db.parts, db.changes, list) == Unread { notices: [5, 2], changes: [3], reached: 5 }
}
