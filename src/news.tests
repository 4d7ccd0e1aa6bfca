import calls { ExportCall }
import tasks
import test_tabs { css }
import server/scenarios { becomes_true, kill, start, wait }
import ../share/values { TypedLine }
import ./account { joined, signed_in }
import ./explaining { order_rows }
import ./lists { save_list }
import ./main { play }
import ./notices { declaring, replacing }
import ./parts { add_part, column, delete_part, edit_part }
import ./people { invited }
import ./sample { with_sample }

with scenarios

// "Mark as read", from a screen that showed just these.
pub fn reading(list_id: Text, notices: List<Int> = [], changes: List<Int> = []) -> ExportCall<()> {
  Server.lists.mark_read(list_id, News { notices, changes })
}

test "an open list follows a new notice, and says so until the buyer has read it" with test_tabs {
  play(() => {
    (admin, ann) = (with_sample(), joined("ann"))
    id = save_list(ann, "Pumps", [("BRG-204", 7)])
    (tab, home) = (ann.open_tab("/lists/{id}"), ann.open_tab("/"))
    _ = admin.send(declaring("FLT-10", :discontinued))
    wait(2s)
    expect tab.count(css(".news")) == 0

    _ = admin.send(replacing("BRG-6204-2RS", [("WSH-M8", 30)]))
    expect becomes_true(5s, () => tab.is_visible("1 new notice affects this list"))
    expect tab.texts(css(".news h3")) == ["BRG-6204-2RS is replaced by 30 × WSH-M8"]
    expect order_rows(tab) == ["WSH-M8: 210 200 2 190"]
    expect becomes_true(5s, () => home.is_visible("1 new notice"))

    wait(1s)
    tab.click("Mark as read")
    expect tab.count(css(".news")) == 0
    expect becomes_true(5s, () => not home.is_visible("1 new notice"))
  })
}

test "marking notices as read never hides one that the buyer hasn't been shown" {
  play(() => {
    (admin, ann) = (with_sample(), joined("ann"))
    id = save_list(ann, "Pumps", [("BRG-204", 7), ("FLT-10", 1)])
    shown = admin.send(declaring("FLT-10", :discontinued))
    comeback = admin.send(declaring("BRG-6204-Z", :current, seen: 8))
    expect ann.send(Server.lists.open(id)).notices.map(it => it.id) == [comeback, shown]
    ann.send(reading(id, notices: [shown]))
    ann.send(reading(id, notices: [0]))
    expect ann.send(Server.lists.open(id)).notices.map(it => it.id) == [comeback]

    ann.send(reading(id, notices: [comeback, 999]))
    later = admin.send(declaring("FLT-10", :current, seen: shown))
    expect ann.send(Server.lists.open(id)).notices.map(it => it.id) == [later]
  })
}

test "marking as read never hides an older notice that has only just become news" {
  play(() => {
    (admin, ann) = (with_sample(), joined("ann"))
    id = save_list(ann, "Pumps", [("FLT-10", 1)])
    older = admin.send(declaring("WSH-M8", :discontinued))
    shown = admin.send(declaring("FLT-10", :discontinued))
    ann.send(Server.lists.add_lines(id, [TypedLine { number: "WSH-M8", quantity: 1 }]))
    ann.send(reading(id, notices: [shown]))
    expect ann.send(Server.lists.open(id)).notices.map(it => it.id) == [older]
  })
}

test "a buyer is told of a notice that makes a line too large, however far along its chain" {
  play(() => {
    (admin, ann) = (with_sample(), joined("ann"))
    id = save_list(ann, "Kits", [("KIT-P200", 1_000_000)])
    notice = admin.send(replacing("WSH-M8", [("FLT-10", 1000)]))
    list = ann.send(Server.lists.open(id))
    expect list.order?.lines[0].is_too_large == true and list.notices.map(it => it.id) == [notice]
    expect ann.send(Server.lists.mine())[0].notice_count == 1
  })
}

// ## Changes to parts

test "a buyer is told that their oil filter was deleted, and is now a float switch" with test_tabs {
  play(() => {
    (admin, (ed, _), ann) = (signed_in("admin"), invited("ed", :editor), joined("ann"))
    add_part(admin, "FLT-10", 10, "Oil filter")
    tab = ann.open_tab("/lists/{save_list(ann, "Pumps", [("FLT-10", 12)])}")
    expect order_rows(tab) == ["FLT-10: 12 10 2 8"] and tab.count(css(".news")) == 0

    delete_part(admin, "FLT-10")
    wait(24h)
    expect tab.texts(css(".gaps li")) == ["12 × FLT-10 isn't in the catalog."]
    expect tab.is_visible("1 new change affects this list")

    add_part(ed, "FLT-10", 1, "Float switch")
    wait(5s)
    expect order_rows(tab) == ["FLT-10: 12 1 12 0"]
    expect tab.texts(css(".news h3")) == ["FLT-10 was entered again", "FLT-10 was deleted"]
    expect tab.texts(css(".news dd")) == [
      "Not in the catalog",
      "Float switch · Sold singly",
      "Oil filter · Packs of 10",
      "Not in the catalog",
    ]
    expect tab.texts(css(".news footer")) == ["Mar 2, 2027 · ed", "Mar 1, 2027 · Admin"]
    expect column(ann.open_tab("/"), 2)[0].ends_with("2 new changes")
  })
}

test "a change's number links to its part, while that's in the catalog" with test_tabs {
  play(() => {
    admin = signed_in("admin")
    for number in ["3/4-A #1", "B"] { add_part(admin, number) }
    id = save_list(admin, "Pumps", [("3/4-A #1", 1), ("B", 1)])
    edit_part(admin, "B", 5)
    for number in ["3/4-A #1", "B"] { delete_part(admin, number) }
    add_part(admin, "3/4-A #1", 1, "Valve")
    tab = admin.open_tab("/lists/{id}")
    expect tab.texts(css(".news .part-number")) == ["3/4-A #1", "B", "3/4-A #1", "B"]
    expect tab.texts(css(".news a")) == ["3/4-A #1", "3/4-A #1"]
    tab.click(css(".news article:first-of-type a"))
    expect tab.is_visible("Valve · Sold singly")
  })
}

test "a new pack size is news to just the older lists that lead to its part" with test_tabs {
  play(() => {
    (admin, ann) = (signed_in("admin"), joined("ann"))
    for number in ["OLD-1", "BRG-204", "VLV-12"] { add_part(admin, number, 10) }
    _ = admin.send(replacing("OLD-1", [("BRG-204", 2)]))
    _ = save_list(ann, "Valves", [("VLV-12", 1)])
    tab = ann.open_tab("/lists/{save_list(ann, "Pumps", [("OLD-1", 6)])}")
    expect order_rows(tab) == ["BRG-204: 12 10 2 8"]

    edit_part(admin, "BRG-204", 500)
    _ = save_list(ann, "Later", [("BRG-204", 1)])
    wait(5s)
    expect order_rows(tab) == ["BRG-204: 12 500 1 488"]
    expect tab.texts(css(".news h3")) == ["BRG-204 has a new pack size"]
    expect tab.texts(css(".news dd")) == ["A part · Packs of 10", "A part · Packs of 500"]
    expect ann.send(Server.lists.mine()).map(it => it.change_count) == [0, 1, 0]
  })
}

test "a change that comes just before Mark as read is still news after a restart" with test_tabs {
  play(() => {
    (admin, ann) = (signed_in("admin"), joined("ann"))
    for number in ["OLD-1", "BRG-204"] { add_part(admin, number, 10) }
    _ = admin.send(replacing("OLD-1", [("BRG-204", 2)]))
    id = save_list(ann, "Pumps", [("OLD-1", 6)])
    edit_part(admin, "BRG-204", 500)
    tab = ann.open_tab("/lists/{id}")
    tab.set_network(:offline)
    edit_part(admin, "BRG-204", 50)
    tab.click("Mark as read")
    tab.set_network(:ok)
    wait(30s)
    kill()
    start([])
    tab.reload()
    expect tab.texts(css(".news dd")) == ["A part · Packs of 500", "A part · Packs of 50"]
    tab.click("Mark as read")
    expect tab.count(css(".news")) == 0
  })
}

test "two editors' changes at the same time as Mark as read are both still news" {
  play(() => {
    (admin, (ed, _), ann) = (signed_in("admin"), invited("ed", :editor), joined("ann"))
    for number in ["A", "B"] { add_part(admin, number) }
    id = save_list(ann, "Pumps", [("A", 1), ("B", 1)])
    edit_part(admin, "A", 2)
    simulate(only: [], () => {
      _ = tasks.map_index(3, i => match i {
        0 => ann.send(reading(id, changes: [1]))
        1 => edit_part(admin, "A", 3)
        else => delete_part(ed, "B")
      })
    })

    changes = ann.send(Server.lists.open(id)).changes
    expect changes.map(it => it.id) == [3, 2]
      and changes.map(it => it.number).sorted() == ["A", "B"]
  })
}

test "a number's first entry isn't news, and nor is saving the same details" {
  play(() => {
    (admin, ann) = (signed_in("admin"), joined("ann"))
    id = save_list(ann, "Pumps", [("NEW-1", 3)])
    add_part(admin, "NEW-1", 2)
    edit_part(admin, "NEW-1", 2)
    list = ann.send(Server.lists.open(id))
    expect list.order?.rows[0].packs == 2 and list.changes.is_empty() and list.notices.is_empty()
  })
}

test "the sample announces a number that was once deleted" {
  play(() => {
    admin = signed_in("admin")
    add_part(admin, "FLT-10")
    delete_part(admin, "FLT-10")
    id = save_list(admin, "Pumps", [("FLT-10", 3), ("WSH-M8", 1)])
    admin.send(Server.sample.load())
    expect admin.send(Server.lists.open(id)).changes.map(it => it.became?.pack_size) == [6]
  })
}

test "notices and changes are shown and counted together, newest first" with test_tabs {
  play(() => {
    admin = signed_in("admin")
    for number in ["A", "B"] { add_part(admin, number) }
    id = save_list(admin, "Pumps", [("A", 1)])
    edit_part(admin, "A", 1, "Bolt")
    wait(1m)
    _ = admin.send(replacing("A", [("B", 2)]))
    wait(1m)
    edit_part(admin, "B", 5, "Stud")
    tab = admin.open_tab("/")
    expect tab.is_visible("3 new notices and changes")
    tab.visit("/lists/{id}")
    expect tab.texts(css(".news h2")) == ["3 new notices and changes affect this list"]
    expect tab.texts(css(".news h3")) == [
      "B has a new description and pack size",
      "A is replaced by 2 × B",
      "A has a new description",
    ]
    tab.click("Mark as read")
    expect tab.count(css(".news")) == 0
  })
}
