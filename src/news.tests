import test_tabs { css }
import server/scenarios { becomes_true, wait }
import ./account { joined }
import ./explaining { order_rows }
import ./lists { save_list }
import ./main { play }
import ./notices { declaring, replacing }
import ./sample { with_sample }

with scenarios

test "an open list follows a new notice, and says so until the buyer has read it" with test_tabs {
  play(() => {
    (admin, ann) = (with_sample(), joined("ann"))
    id = save_list(ann, "Pumps", [("BRG-204", 7)])
    (tab, home) = (ann.open_tab("/lists/{id}"), ann.open_tab("/"))
    _ = admin.send(declaring("FLT-10", :discontinued))
    wait(2s)
    expect tab.count(css(".news")) == 0

    _ = admin.send(replacing("BRG-6204-2RS", [("WSH-M8", 30)]))
    expect becomes_true(5s, () => tab.is_visible("1 new notice affects this list"))
    expect tab.texts(css(".news h3")) == ["BRG-6204-2RS is replaced by 30 × WSH-M8"]
    expect order_rows(tab) == ["WSH-M8: 210 200 2 190"]
    expect becomes_true(5s, () => home.is_visible("1 new notice"))

    wait(1s)
    tab.click("Mark as read")
    expect tab.count(css(".news")) == 0
    expect becomes_true(5s, () => not home.is_visible("1 new notice"))
  })
}

test "marking notices as read never hides one that the buyer hasn't been shown" {
  play(() => {
    (admin, ann) = (with_sample(), joined("ann"))
    id = save_list(ann, "Pumps", [("BRG-204", 7), ("FLT-10", 1)])
    shown = admin.send(declaring("FLT-10", :discontinued))
    comeback = admin.send(declaring("BRG-6204-Z", :current, seen: 8))
    expect ann.send(Server.lists.open(id)).news.map(it => it.id) == [comeback, shown]
    ann.send(Server.lists.mark_read(id, shown))
    ann.send(Server.lists.mark_read(id, 0))
    expect ann.send(Server.lists.open(id)).news.map(it => it.id) == [comeback]

    ann.send(Server.lists.mark_read(id, 999))
    later = admin.send(declaring("FLT-10", :current, seen: shown))
    expect ann.send(Server.lists.open(id)).news.map(it => it.id) == [later]
  })
}

test "a buyer is told of a notice that makes a line too large, however far along its chain" {
  play(() => {
    (admin, ann) = (with_sample(), joined("ann"))
    id = save_list(ann, "Kits", [("KIT-P200", 1_000_000)])
    notice = admin.send(replacing("WSH-M8", [("FLT-10", 1000)]))
    list = ann.send(Server.lists.open(id))
    expect list.order?.lines[0].is_too_large == true and list.news.map(it => it.id) == [notice]
    expect ann.send(Server.lists.mine())[0].news_count == 1
  })
}
