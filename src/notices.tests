import calls { ExportCall }
import tasks
import test_tabs { css }
import extra/data_table { Query }
import server/scenarios { TestClient, becomes_true, kill, start, wait }
import ./account { joined }
import ./main { play }
import ./parts { editor_with }
import ./people { invited }
import ./planning { plan_texts, sheet_of }
import ./importing

with scenarios

// `seen` is the part's latest notice, as the editor saw it.
pub fn replacing(number: Str, by: [(Text, Int)], seen: Int? = none) -> ExportCall<Int> {
  replacements =
    by.map(((new_number, quantity)) => TypedReplacement { number: new_number, quantity })
  notice = NewNotice { verdict: :replaced, replacements, reason: "Redesigned" }
  Server.notices.publish(number, Seen.of(seen), notice)
}

pub fn declaring(number: Str, verdict: Verdict, seen: Int? = none) -> ExportCall<Int> {
  notice = NewNotice { verdict, replacements: [], reason: "The maker decided" }
  Server.notices.publish(number, Seen.of(seen), notice)
}

// "" if the call succeeds, and otherwise its refusal's message, followed by its code if it has one.
pub fn refusal(editor: TestClient, call: ExportCall<Int>) -> Text {
  _ = editor.send(call) catch error {
    return error.message + (error.code.map(code => " [{code}]") else "")
  }

  ""
}

const a_to_d: [Str] = ["A", "B", "C", "D"]

test "a notice that would make a loop is refused, and the editor is shown the loop" {
  play(() => {
    ed = editor_with(a_to_d)
    expect ed.send(replacing("A", [("d", 1), ("b", 2)])) == 1
    expect ed.send(replacing("B", [("C", 1)])) == 2
    expect refusal(ed, replacing("C", [("D", 1), ("A", 1)]))
      == "That would make a loop: C → A → B → C. Replacements run one way."

    // Two chains may meet, and a refusal uses up no number.
    expect ed.send(replacing("C", [("D", 1)])) == 3
  })
}

test "a notice and a sheet that make the same two loops each name one of them" {
  play(() => {
    ed = editor_with(a_to_d)
    for call in [replacing("B", [("A", 1)]), replacing("C", [("B", 1)])] { _ = ed.send(call) }
    expect refusal(ed, replacing("A", [("B", 1), ("C", 1)]))
      == "That would make a loop: A → B → A. Replacements run one way."
    expect plan_texts(ed.send(Server.importing.preview(sheet_of(["A,,B,1,", "A,,C,1,"]))).plan)
        .filter(it => it.starts_with("line"))
      == ["line 3: That would make a loop: A → C → B → A. Replacements run one way."]
  })
}

test "a replacement can be turned round once the old part is current again" {
  play(() => {
    ed = editor_with(a_to_d)
    first = ed.send(replacing("A", [("B", 1)]))
    expect refusal(ed, replacing("B", [("A", 1)])).contains("loop")
    _ = ed.send(declaring("A", :current, seen: first))
    expect ed.send(replacing("B", [("A", 1)])) == 3
  })
}

type Letter = a | b | c | d
type Ruling = replace(Letter, Letter?) | discontinue | bring_back

fn Letter.number(self) -> Text { @name.upper_ascii() }

// The slow way to look for a loop: follow every path by itself.
fn has_path(links: Map<Letter, List<Letter>>, from: Letter, to: Letter) -> Bool {
  from == to or (links.get(from) else []).any(next => has_path(links, next, to))
}

// The proof stops at `publish`. This also goes through the store's rules, which could refuse too.
test "a drawn notice is refused as a loop just when a replacement leads back to its part" (
  rulings: List<(Letter, Ruling)>,
) {
  play(() => {
    ed = editor_with(a_to_d)
    var links = Map<Letter, List<Letter>>(), latest = Map<Letter, Int>()
    for (part, ruling) in rulings {
      seen = latest.get(part)
      match ruling {
        :replace(first, second) => {
          by: List<Letter> = if second is some(it) and it != first { [first, it] } else { [first] }
          call = replacing(part.number(), by.map(it => (it.number(), 1)), seen: seen)
          if by.has(part) {
            expect refusal(ed, call) == "A part can't replace itself."
          } else if by.any(it => has_path(links, it, part)) {
            expect refusal(ed, call).starts_with("That would make a loop: {part.number()} → ")
          } else {
            latest[part] = ed.send(call)
            links[part] = by
          }
        }
        :discontinue => {
          latest[part] = ed.send(declaring(part.number(), :discontinued, seen: seen))
          links[part] = []
        }
        :bring_back => if links.swap_remove(part) is not none {
          latest[part] = ed.send(declaring(part.number(), :current, seen: seen))
        }
      }
    }

    for row in ed.send(Server.parts.browse(Query {})).rows {
      part = Letter.from_name(row.number.lower_ascii()) else panic("there are no others")
      expect row.replaced_by == (links.get(part) else []).map(it => it.number())
    }
  })
}

test "each mistake in a notice is explained" {
  play(() => {
    ed = editor_with(a_to_d)
    expect refusal(ed, replacing("A", [("a", 1)])) == "A part can't replace itself."
    expect refusal(ed, replacing("A", [("Z", 1)])).starts_with("Z isn't in the catalog.")
    expect refusal(ed, replacing("Z", [("A", 1)])) == "Z isn't in the catalog."
    expect refusal(ed, replacing("A", [("B", 1), ("b", 2)])).starts_with("B is listed twice.")
    expect refusal(ed, replacing("A", [])) == "Name from 1 to 20 parts that replace it."
    expect refusal(ed, declaring("A", :current)) == "A is already a current part."
    expect refusal(joined("bo"), declaring("A", :discontinued))
      == "Only an editor can change the catalog."
  })
}

test "three editors each publish a third of a loop at once, and just one is refused" {
  play(() => {
    _ = editor_with(a_to_d)
    editors = ["ed", "flo", "gus"].map(name => invited(name, :editor).0)
    notices = [replacing("A", [("B", 1)]), replacing("B", [("C", 1)]), replacing("C", [("A", 1)])]
    refusals = simulate(only: [], () => tasks.map_index(3, i => refusal(editors[i], notices[i])))
    expect refusals.count(it => it == "") == 2
    expect refusals.count(it => it.starts_with("That would make a loop")) == 1
  })
}

test "of two editors who publish for one part at once, the second is told of the first" {
  play(() => {
    editors = [editor_with(a_to_d), invited("ed", :editor).0]
    notices = [replacing("A", [("B", 1)]), declaring("A", :discontinued)]
    refusals = simulate(only: [], () => tasks.map_index(2, i => refusal(editors[i], notices[i])))
    expect refusals.count(it => it == "") == 1
    expect refusals.count(it => it.starts_with("Another notice for A")) == 1
  })
}

test "a notice is published once, even if the server crashes, and still stops a loop afterward" {
  play(() => {
    ed = editor_with(a_to_d)
    same_call = ed.with_header("idempotency-key", "first-notice")
    _ = simulate(() => same_call.post_call(replacing("A", [("B", 1)])))
    expect same_call.send(replacing("A", [("B", 1)])) == 1
    kill()
    start([])
    expect refusal(ed, replacing("B", [("A", 1)])).contains("loop")
    expect ed.send(declaring("B", :discontinued)) == 2
  })
}

// ## Through the page

test "an editor replaces a part with two others, and a buyer sees it at once" with test_tabs {
  play(() => {
    (tab, buyer) = (editor_with(a_to_d).open_tab("/notices"), joined("bo").open_tab("/notices"))
    expect buyer.is_visible("No notices have been published yet.")
    tab.click("New notice")
    tab.type("Old part", "z")
    tab.click("Continue")
    expect tab.is_visible("Z isn't in the catalog.")
    tab.type("Old part", "a")
    tab.click("Continue")
    expect not tab.is_visible("It's current again")

    tab.type("Replacement 1", "b")
    tab.click(css("[role=option] .part-number", text: "B"))
    for _ in 0..2 { tab.click("Add another part") }
    tab.type("Replacement 3", "nope")
    tab.type("Quantity of replacement 3", "4")
    tab.click("Remove replacement 2")
    tab.type("Reason", "Now in two pieces")
    tab.click("Publish")
    expect tab.is_visible("NOPE isn't in the catalog. Enter it as a part first.")
    expect tab.attribute("Replacement 2", "aria-invalid") == "true"

    tab.type("Replacement 2", "C")
    tab.set_network(each(:ok, :lost_reply(1)), only: "/_calls/notices/publish")
    tab.click("Publish")
    wait(45s)
    expect tab.address() == "/parts/A"
    expect buyer.texts(css(".notice > *")) == [
      "A is replaced by 1 × B + 4 × C",
      "A part",
      "Now in two pieces",
      "Notice 1 · Mar 1, 2027 · Admin",
    ]
  })
}

test "an editor who picks another verdict and goes back still has their replacements"
    with test_tabs {
  play(() => {
    tab = editor_with(a_to_d).open_tab("/parts/A/notice")
    tab.type("Replacement 1", "B")
    tab.click("Add another part")
    tab.type("Replacement 2", "C")
    tab.press("escape")
    tab.click("Nothing replaces it")
    tab.click("Other parts replace it")
    expect tab.value("Replacement 1") == "B" and tab.value("Replacement 2") == "C"
  })
}

test "whichever verdicts an editor tries, the notice has the last, with all that they entered for it"
    with test_tabs {
  set_time_limit(3m)
  verdicts = ["Other parts replace it", "Nothing replaces it", "It's current again"]
  (tried, last, is_filled_in) = (each(0..3), each(0..3), each(true, false))
  if last == 0 and not is_filled_in { return }
  play(() => {
    ed = editor_with(a_to_d)
    _ = ed.send(replacing("A", [("D", 1)]))
    tab = ed.open_tab("/parts/A/notice")
    tab.click("Add another part")
    if is_filled_in {
      tab.type("Replacement 1", "B")
      tab.type("Replacement 2", "C")
    }

    tab.type("Quantity of replacement 2", "4")
    tab.type("Reason", "Redesigned")
    for at in [tried, last] { tab.click(verdicts[at]) }
    expect tab.is_visible("Add another part") == (last == 0)
    tab.click("Publish")
    headings = [
      "A is replaced by 1 × B + 4 × C",
      "A is discontinued, and nothing replaces it",
      "A is current again",
    ]
    expect tab.texts(css(".notice h3")) == [headings[last], "A is replaced by 1 × D"]
  })
}

test "an editor who is writing a notice is stopped once if another gets in first" with test_tabs {
  play(() => {
    admin = editor_with(a_to_d)
    tab = invited("ed", :editor).0.open_tab("/parts/A/notice")
    tab.click("Nothing replaces it")
    tab.type("Reason", "No stock")
    _ = admin.send(replacing("A", [("B", 1)]))
    expect becomes_true(5s, () => tab.is_visible("A is replaced by 1 × B"))
    wait(1s)
    tab.click("Publish")
    expect admin.send(Server.parts.open("A")).standing is :replaced
    tab.click("Publish")
    expect tab.texts(css(".notice h3"))[0] == "A is discontinued, and nothing replaces it"
  })
}

test "a buyer reads the notices a page at a time, and can't write one" with test_tabs {
  play(() => {
    ed = editor_with(a_to_d)
    var latest: Int? = none
    for _ in 0..22 {
      latest = ed.send(declaring("A", :discontinued, seen: latest))
    }

    tab = joined("bo").open_tab("/notices")
    ids = tab.texts(css(".notice small")).map(line => Text(line.cut_text(" · ").0))
    expect ids.size == 20 and ids[0] == "Notice 22" and ids[19] == "Notice 3"
    expect not tab.is_visible("New notice")
    tab.visit("/notices?page={each(2, 99)}")
    expect tab.texts(css(".notice small")).map(line => Text(line.cut_text(" · ").0))
      == ["Notice 2", "Notice 1"]
    tab.visit("/parts/A/notice")
    expect tab.is_visible("Only an editor can publish a notice.")
  })
}
