import tasks
import server/scenarios { TestClient, anonymous, kill, start }
import ./account { joined }
import ./main { play }
import ./people { invited }
import ./sample { with_sample }

with scenarios

fn typed(lines: [(Text, Int)]) -> List<TypedLine> {
  lines.map(((number, quantity)) => TypedLine { number, quantity })
}

// Returns the list's id.
pub fn save_list(buyer: TestClient, name: Str, lines: [(Text, Int)]) -> Text {
  buyer.send(Server.lists.create(name, typed(lines)))
}

fn lines_of(buyer: TestClient, id: Text) -> List<Text> {
  buyer.send(Server.lists.open(id)).lines.map(line => "{line.quantity} {line.number}")
}

test "nobody else can see or change a list, not even an editor or an admin" {
  play(() => {
    (admin, ann) = (with_sample(), joined("ann"))
    id = save_list(ann, "Pumps", [("BRG-204", 4)])
    list = ann.send(Server.lists.open(id))
    line = TypedLine { number: "BRG-204", quantity: 4 }
    for other in [joined("bo"), invited("ed", :editor).0, admin] {
      expect other.send(Server.lists.mine()).is_empty()
      statuses = [
        other.post_call(Server.lists.open(id)).status(),
        other.post_call(Server.lists.rename(id, Edit.of("Pumps", "Mine"))).status(),
        other.post_call(Server.lists.add_lines(id, [copy line])).status(),
        other.post_call(Server.lists.change_line(id, 1, Edit.of(line, line))).status(),
        other.post_call(Server.lists.remove_line(id, Seen.of(list.lines[0]))).status(),
        other.post_call(Server.lists.delete(id, Seen.of(list.revision))).status(),
      ]
      expect statuses.all(status => status == 404)
    }

    expect anonymous().send(Server.lists.open(id)) fails e and e.kind is :signed_out
    expect ann.send(Server.lists.open(id)) == list
  })
}

test "a screen that's out of date can't overwrite or delete what it hasn't shown" {
  play(() => {
    ann = joined("ann")
    id = save_list(ann, "Pumps", [("a", 4), ("b", 1)])
    stale = ann.send(Server.lists.open(id))
    was = TypedLine { number: "A", quantity: 4 }
    _ = ann.send(Server.lists.change_line(id, 1, Edit.of(was, TypedLine {
      number: "c",
      quantity: 9,
    })))

    expect ann.send(Server.lists.change_line(id, 1, Edit.of(was, TypedLine {
      ..was,
      quantity: 5,
    }))) fails e and e.code == "changed_elsewhere"

    expect ann.send(Server.lists.remove_line(id, Seen.of(stale.lines[0]))) fails e
      and e.code == "changed_elsewhere"
    expect ann.send(Server.lists.delete(id, Seen.of(stale.revision))) fails e
      and e.code == "changed_elsewhere"

    // A line that's added later never takes a removed one's id.
    ann.send(Server.lists.remove_line(id, Seen.of(stale.lines[1])))
    ann.send(Server.lists.add_lines(id, typed([("b", 1)])))
    expect ann.send(Server.lists.remove_line(id, Seen.of(stale.lines[1]))) fails e
      and e.message == "That line has been removed from the list."
    expect lines_of(ann, id) == ["9 C", "1 B"]
  })
}

test "lines that are added from three devices at once are all kept, through a restart" {
  play(() => {
    ann = joined("ann")
    id = save_list(ann, "Pumps", [])
    simulate(only: [], () => {
      _ = tasks.map_index(3, i => ann.post_call(Server.lists.add_lines(id, typed([("P{i}", 1)]))))
    })

    kill()
    start([])
    expect lines_of(ann, id).sorted() == ["1 P0", "1 P1", "1 P2"]
  })
}

test "a buyer can keep 100 lists of 1,000 lines, and is told when they have no more room" {
  set_time_limit(2m)
  play(() => {
    ann = joined("ann")
    id = save_list(ann, "Long", List.filled_by(1000, i => ("P{i}", 1)))
    expect ann.send(Server.lists.add_lines(id, typed([("A", 1)]))) fails e
      and e.message == "A list can have 1,000 lines, and this one would have 1,001."
    for i in 1..100 { _ = save_list(ann, "List {i}", []) }
    expect save_list(ann, "Too many", []) fails e and e.message.contains("up to 100 lists")
    _ = save_list(joined("bo"), "Someone else's", [])
  })
}
