import tasks
import test_tabs
import server/scenarios { wait }
import ./account { joined }
import ./explaining { order_rows }
import ./lists { save_list }
import ./main { play }
import ./sample { with_sample }

with scenarios

// The server holds a reply in memory until it has been read, and a list's can be megabytes.
test "one person can only keep a few calls open, and others are served meanwhile" {
  play(() => {
    (ann, bo) = (joined("ann"), joined("bo"))
    opening = Server.lists.open(save_list(ann, "Pumps", []))
    statuses = tasks.map_index(101, i => {
      if i < 100 { return ann.with_slow_body(4s).post_call(opening).status() }
      wait(2s)
      bo.post_call(Server.lists.mine()).status()
    })

    expect statuses[..100].count(it => it == 200) == 16
    expect statuses[..100].count(it => it == 429) == 84 and statuses[100] == 200
  })
}

test "a buyer's many tabs wait their turn while all of their calls are in use" with test_tabs {
  play(() => {
    (_, ann) = (with_sample(), joined("ann"))
    id = save_list(ann, "Pumps", [("BRG-204", 4)])
    _ = tasks.map_index(16 + 20, i => {
      if i < 16 {
        expect ann.with_slow_body(4s).post_call(Server.lists.mine()).status() == 200
      } else {
        wait(1s)
        tab = ann.open_tab("/lists/{id}")
        wait(20s)
        expect order_rows(tab) == ["BRG-6204-2RS: 4 10 1 6"]
      }
    })
  })
}
