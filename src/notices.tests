import calls { ExportCall }
import tasks
import server/scenarios { TestClient, kill, start }
import ./account { joined, signed_in }
import ./main { play }
import ./parts { add_part }
import ./people { invited }

with scenarios

// `seen` is the part's latest notice, as the editor saw it.
pub fn replacing(number: Str, by: [(Text, Int)], seen: Int? = none) -> ExportCall<Int> {
  var replacements = List<TypedReplacement>()
  for id, (new_number, quantity) in by {
    replacements.push(TypedReplacement { id, number: new_number, quantity })
  }

  notice = NewNotice { verdict: :replaced, replacements, reason: "Redesigned" }
  Server.notices.publish(number, Seen.of(seen), notice)
}

pub fn declaring(number: Str, verdict: Verdict, seen: Int? = none) -> ExportCall<Int> {
  notice = NewNotice { verdict, replacements: [], reason: "The maker decided" }
  Server.notices.publish(number, Seen.of(seen), notice)
}

// Enters the parts A to D, and returns an editor.
fn editor_with_parts() -> TestClient {
  admin = signed_in("admin")
  for number in ["A", "B", "C", "D"] { add_part(admin, number) }
  admin
}

fn refusal(editor: TestClient, call: ExportCall<Int>) -> Text {
  _ = editor.send(call) catch error { return error.message }
  ""
}

test "a notice that would make a loop is refused, and the editor is shown the loop" {
  play(() => {
    ed = editor_with_parts()
    expect ed.send(replacing("A", [("d", 1), ("b", 2)])) == 1
    expect ed.send(replacing("B", [("C", 1)])) == 2
    expect refusal(ed, replacing("C", [("D", 1), ("A", 1)]))
      == "That would make a loop: C → A → B → C. Replacements run one way."

    // Two chains may meet, and a refusal uses up no number.
    expect ed.send(replacing("C", [("D", 1)])) == 3
  })
}

test "a replacement can be turned round once the old part is current again" {
  play(() => {
    ed = editor_with_parts()
    first = ed.send(replacing("A", [("B", 1)]))
    expect refusal(ed, replacing("B", [("A", 1)])).contains("loop")
    _ = ed.send(declaring("A", :current, seen: first))
    expect ed.send(replacing("B", [("A", 1)])) == 3
  })
}

test "each mistake in a notice is explained" {
  play(() => {
    ed = editor_with_parts()
    expect refusal(ed, replacing("A", [("a", 1)])) == "A part can't replace itself."
    expect refusal(ed, replacing("A", [("Z", 1)])).starts_with("Z isn't in the catalog.")
    expect refusal(ed, replacing("Z", [("A", 1)])) == "Z isn't in the catalog."
    expect refusal(ed, replacing("A", [("B", 1), ("b", 2)])).starts_with("B is listed twice.")
    expect refusal(ed, replacing("A", [])) == "Name from 1 to 20 parts that replace it."
    expect refusal(ed, declaring("A", :current)) == "A is already a current part."
    expect refusal(joined("bo"), declaring("A", :discontinued))
      == "Only an editor can change the catalog."
  })
}

test "three editors each publish a third of a loop at once, and just one is refused" {
  play(() => {
    _ = editor_with_parts()
    editors = ["ed", "flo", "gus"].map(name => invited(name, :editor).0)
    notices = [replacing("A", [("B", 1)]), replacing("B", [("C", 1)]), replacing("C", [("A", 1)])]
    refusals = simulate(only: [], () => tasks.map_index(3, i => refusal(editors[i], notices[i])))
    expect refusals.count(it => it == "") == 2
    expect refusals.count(it => it.starts_with("That would make a loop")) == 1
  })
}

test "of two editors who publish for one part at once, the second is told of the first" {
  play(() => {
    editors = [editor_with_parts(), invited("ed", :editor).0]
    notices = [replacing("A", [("B", 1)]), declaring("A", :discontinued)]
    refusals = simulate(only: [], () => tasks.map_index(2, i => refusal(editors[i], notices[i])))
    expect refusals.count(it => it == "") == 1
    expect refusals.count(it => it.starts_with("Another notice for A")) == 1
  })
}

test "a notice is published once, even if the server crashes, and still stops a loop afterward" {
  play(() => {
    ed = editor_with_parts()
    same_call = ed.with_header("idempotency-key", "first-notice")
    _ = simulate(() => same_call.post_call(replacing("A", [("B", 1)])))
    expect same_call.send(replacing("A", [("B", 1)])) == 1
    kill()
    start([])
    expect refusal(ed, replacing("B", [("A", 1)])).contains("loop")
    expect ed.send(declaring("B", :discontinued)) == 2
  })
}
