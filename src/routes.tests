import tasks
import server/scenarios { wait }
import ./account { joined }
import ./lists { save_list }
import ./main { play }

with scenarios

// The server holds a reply in memory until it has been read, and a list's can be megabytes.
test "one person can only keep a few calls open, and others are served meanwhile" {
  play(() => {
    (ann, bo) = (joined("ann"), joined("bo"))
    opening = Server.lists.open(save_list(ann, "Pumps", []))
    statuses = tasks.map_index(101, i => {
      if i < 100 { return ann.with_slow_body(4s).post_call(opening).status() }
      wait(2s)
      bo.post_call(Server.lists.mine()).status()
    })

    expect statuses[..100].count(it => it == 200) == 16
    expect statuses[..100].count(it => it == 429) == 84 and statuses[100] == 200
  })
}
