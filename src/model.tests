// Compares what buyers read with a slow, plain model, while editors and buyers make drawn changes.
// The model is written from NOTES.md, and calls none of the code that it checks.
import calls { Edit, Seen }
import server/scenarios { TestClient }
import ../share/values { NewPart, TypedLine }
import ./account { joined, signed_in }
import ./explaining { ShownLine, ShownOrder, Source }
import ./importing { publishing }
import ./lists { save_list }
import ./main { play }
import ./news { Cards }
import ./notices { declaring, replacing }
import ./parts { add_part, delete_part, edit_part }
import ./shown { ShownAmount }
import ./state { Details, Line }

// ## What's drawn
// A part is only replaced by those below it, so there's no loop. The last two aren't entered
// at first, and no notice names them.
table Name | number: Str | pack_size: Int? {
  kit      | "KIT"       | 1
  pump     | "PUMP"      | 2
  seal     | "SEAL"      | 3
  bolt     | "BOLT"      | 50
  washer   | "WASHER"    | 7
  nut      | "NUT"       | 10
  typo     | "NU-T"      | none
  stranger | "X9"        | none
}

// A million of a part come to just a billion by 200 and then 5.
table Times | value: Int {
  once      | 1
  twice     | 2
  five      | 5
  many      | 200
}

table Count | value: Int {
  one       | 1
  three     | 3
  seven     | 7
  million   | 1_000_000
}

// `by` has a place for each of the catalog's parts. If it names none, the part is discontinued.
data Ruling { by: [Times?; 6], brings_back: Bool }

// What an editor does to a part. Saving enters it if it isn't there, by itself or in an import.
type Entry = save(Times, is_renamed: Bool, is_imported: Bool) | delete

type Buyer = ann | bo
type Change = add(Name, Count) | edit_last(Name, Count) | remove_first | correct(Name, Name)

// Unless it `is_fresh`, a list is marked as read from a screen that was drawn some time before.
type Action =
  | publish(Name, Ruling)
  | import_sheet([Ruling?; 6])
  | enter(Name, Entry)
  | change(Buyer, Change)
  | read(Buyer, is_fresh: Bool)

type Actions = List<Action> where it.size <= 10

// ## The model
data Notice { part: Name, by: List<(Name, Int)>, is_current: Bool }
data Wanted { id: Int, part: Name, pieces: Int }
data PartChange { part: Name, was: Details?, became: Details? }

// `notices` and `changes` have the ids of all that are unread, whether or not a line leads to them.
data ModelList {
  id: Text,
  lines: List<Wanted> = [],
  last_line_id: Int = 0,
  notices: List<Int> = [],
  changes: List<Int> = [],
  screen: Cards = Cards { notices: [], changes: [] },
  when_read: Catalog,
}

// A notice's or a change's id is its position, from 1.
data Catalog {
  parts: Map<Name, Details> = Map(),
  deleted: Set<Name> = Set(),
  notices: List<Notice> = [],
  changes: List<PartChange> = [],
}

fn Catalog.latest_id(self, part: Name) -> Int? {
  @notices.find_last_where(it => it.part == part).map(at => at + 1)
}

fn Catalog.replacements(self, part: Name) -> List<(Name, Int)> {
  @notices.last_where(it => it.part == part)?.by else []
}

fn Catalog.is_retired(self, part: Name) -> Bool {
  @notices.last_where(it => it.part == part)?.is_current == false
}

fn Catalog.standing(self, part: Name) -> Str {
  if not @parts.has(part) { return "unknown" }
  if not @is_retired(part) { return "current" }
  if @replacements(part).is_empty() { "discontinued" } else { "replaced" }
}

// How many of `to` one piece of `from` comes to on its way, following every path by itself.
fn Catalog.reaching(self, from: Name, to: Name) -> Int {
  if from == to { return 1 }
  @replacements(from).sum(((next, times)) => times * @reaching(next, to))
}

fn Catalog.is_too_large(self, line: Wanted) -> Bool {
  Name.all.any(part => {
    pieces = line.pieces * @reaching(line.part, part)
    @replacements(part).any(((_, times)) => pieces * times > 1_000_000_000)
  })
}

// Each listed part that ends in `part`, with how many pieces it needs.
fn Catalog.sources(self, lines: [Wanted], part: Name) -> Map<Name, Int> {
  var sources = Map<Name, Int>()
  for line in lines {
    pieces = line.pieces * @reaching(line.part, part)
    if pieces == 0 or @is_too_large(line) or @standing(part) == "replaced" { continue }
    sources.get_or_insert(line.part, 0) += pieces
  }

  sources
}

fn Catalog.amount(self, part: Name, pieces: Int) -> Text {
  "{pieces} {part.number} ({@standing(part)})"
}

fn Catalog.steps(self, line: Wanted) -> List<Text> {
  if @is_too_large(line) { return [] }
  Name.all.filter(part => @is_retired(part) and @reaching(line.part, part) > 0).map(part => {
    pieces = line.pieces * @reaching(line.part, part)
    gives = @replacements(part).map(((next, times)) => @amount(next, pieces * times))
    "{@amount(part, pieces)} → {gives.join(" + ")} by {@latest_id(part) else 0}"
  })
}

// The order's rows by their numbers, and its gaps.
fn Catalog.order(self, lines: [Wanted]) -> (List<Text>, List<Text>) {
  var rows = List<Text>(), gaps = List<Text>()
  for part in Name.all {
    sources = @sources(lines, part)
    needed = sources.values().sum()
    if needed == 0 { continue }
    from = sources.map((listed, pieces) => "{pieces} for {listed.number}").join(" + ")
    if @parts.get(part)?.pack_size is some(size) and not @is_retired(part) {
      surplus = (size - needed % size) % size
      rows.push(
        "{part.number}: {needed} = {(needed + surplus) / size} × {size} - {surplus}, {from}"
      )
    } else {
      twin: Name? = match part {
        :typo => :nut
        :nut => :typo
        else => none
      }

      like = if twin is some(it) and @parts.has(it) and not @parts.has(part) {
        it.number
      } else {
        ""
      }

      gaps.push("{@amount(part, needed)} like [{like}], {from}")
    }
  }

  (rows.sorted(), gaps.sorted())
}

// The order with its descriptions, and without the suggestions for numbers that aren't there.
fn Catalog.outcome(self, lines: [Wanted]) -> List<Text> {
  (rows, gaps) = @order(lines)
  ends = Name.all.filter(part => not @sources(lines, part).is_empty())
  rows
    + gaps.map(gap => gap.replace("[NUT]", "[]").replace("[NU-T]", "[]"))
    + ends.filter_map(part => @parts.get(part).map(it => Text(it.description)))
}

fn Catalog.news(self, list: ModelList) -> Cards {
  reached = Name.all.filter(part => list.lines.any(line => @reaching(line.part, part) > 0))
  notices = list.notices.filter(id => reached.any(part => @latest_id(part) == id))
  changes = list.changes.filter(id => reached.has(@changes[id - 1].part))
  Cards { notices: notices.reversed(), changes: changes.reversed() }
}

// ## The same changes on both
fn publish(
  editor: TestClient,
  edit catalog: Catalog,
  edit lists: List<ModelList>,
  part: Name,
  ruling: Ruling,
) {
  if part.pack_size is none or not catalog.parts.has(part) { return }
  var by = List<(Name, Int)>()
  for i in Int(part) + 1..ruling.by.size {
    if ruling.by[i] is some(times) and catalog.parts.has(Name.all[i]) {
      by.push((Name.all[i], times.value))
    }
  }

  (seen, is_current) = (catalog.latest_id(part), ruling.brings_back and catalog.is_retired(part))
  call = if is_current or by.is_empty() {
    declaring(part.number, if is_current { :current } else { :discontinued }, seen: seen)
  } else {
    replacing(part.number, by.map(((next, times)) => (Text(next.number), times)), seen: seen)
  }

  catalog.notices.push(Notice { part, by: if is_current { [] } else { by }, is_current })
  expect editor.send(call) == catalog.notices.size
  for edit list in lists { list.notices.push(catalog.notices.size) }
}

fn enter(
  editor: TestClient,
  edit catalog: Catalog,
  edit lists: List<ModelList>,
  part: Name,
  entry: Entry,
) {
  was = copy catalog.parts.get(part)
  match entry {
    :delete => {
      is_named = catalog.notices.any(it => it.part == part or it.by.any(by => by.0 == part))
      if was is none or is_named { return }
      delete_part(editor, part.number)
      _ = catalog.parts.swap_remove(part)
      _ = catalog.deleted.add(part)
    }
    :save(times, is_renamed, is_imported) => {
      (description, pack_size) = (if is_renamed { "Another" } else { "A part" }, times.value)
      if was is not none {
        edit_part(editor, part.number, pack_size, description)
      } else if is_imported {
        _ = editor.send(Server.parts.add_many([
          NewPart { number: part.number, description, pack_size },
        ]))
      } else {
        add_part(editor, part.number, pack_size, description)
      }

      catalog.parts[part] = Details { description, pack_size }
    }
  }

  tell_lists(edit catalog, edit lists, part, was)
}

// Call this once the catalog has the part's new details.
fn tell_lists(edit catalog: Catalog, edit lists: List<ModelList>, part: Name, was: Details?) {
  became = catalog.parts.get(part)
  if was is none and not catalog.deleted.has(part) {
    for edit list in lists { list.when_read.parts[part] = catalog.parts[part] }
  } else if was != became {
    catalog.changes.push(PartChange { part, was, became })
    for edit list in lists { list.changes.push(catalog.changes.size) }
  }
}

// The sheet has rows for each part that has a ruling. It can't bring one back.
fn import_sheet(
  editor: TestClient,
  edit catalog: Catalog,
  edit lists: List<ModelList>,
  rulings: [Ruling?],
) {
  var rows = List<Text>()
  for i, drawn in rulings {
    (part, ruling) = (Name.all[i], drawn else continue)
    var by = List<(Name, Int)>()
    for j in i + 1..ruling.by.size {
      if ruling.by[j] is some(times)
          and (catalog.parts.has(Name.all[j]) or rulings[j] is not none) {
        by.push((Name.all[j], times.value))
      }
    }

    if by.is_empty() { rows.push("{part.number},From a sheet,,0,") }
    rows.append(by.map(((next, times)) => "{part.number},From a sheet,{next.number},{times},"))
    if catalog.is_retired(part) and catalog.replacements(part) == by { continue }
    if not catalog.parts.has(part) {
      catalog.parts[part] = Details { description: "From a sheet", pack_size: 1 }
      tell_lists(edit catalog, edit lists, part, none)
    }

    catalog.notices.push(Notice { part, by, is_current: false })
    for edit list in lists { list.notices.push(catalog.notices.size) }
  }

  _ = editor.send(publishing(editor, rows.map(it => it[..])))
}

fn read(buyer: TestClient, catalog: Catalog, edit list: ModelList, is_fresh: Bool) {
  cards = if is_fresh { catalog.news(list) } else { copy list.screen }
  buyer.send(Server.lists.mark_read(list.id, cards))
  list.notices.retain(id => not cards.notices.has(id))
  list.changes.retain(id => not cards.changes.has(id))
  list.screen = catalog.news(list)
  list.when_read = catalog
}

fn typed(part: Name, pieces: Int) -> TypedLine {
  TypedLine { number: part.number.lower_ascii(), quantity: pieces }
}

fn Wanted.saved(self) -> Line { Line { id: @id, number: @part.number, quantity: @pieces } }

fn change(buyer: TestClient, edit list: ModelList, what: Change) {
  match what {
    :add(part, count) => {
      buyer.send(Server.lists.add_lines(list.id, [typed(part, count.value)]))
      list.last_line_id += 1
      list.lines.push(Wanted { id: list.last_line_id, part, pieces: count.value })
    }
    :edit_last(part, count) => if list.lines.pop() is some(last) {
      was = TypedLine { number: last.part.number, quantity: last.pieces }
      edited = Edit.of(was, typed(part, count.value))
      _ = buyer.send(Server.lists.change_line(list.id, last.id, edited))
      list.lines.push(Wanted { id: last.id, part, pieces: count.value })
    }
    :remove_first => if not list.lines.is_empty() {
      buyer.send(Server.lists.remove_line(list.id, Seen.of(list.lines.remove(0).saved())))
    }
    :correct(wrong, right) => {
      buyer.send(Server.lists.correct(list.id, wrong.number, right.number.lower_ascii()))
      for edit line in list.lines {
        if line.part == wrong { line.part = right }
      }
    }
  }
}

// ## What the buyer reads
fn amount_text(it: ShownAmount) -> Text { "{it.pieces} {it.number} ({it.standing.name})" }

fn sources_text(sources: [Source]) -> Text {
  sources.map(it => "{it.pieces} for {it.number}").join(" + ")
}

fn order_texts(order: ShownOrder) -> (List<Text>, List<Text>) {
  rows = order.rows.map(it => {
    from = sources_text(it.sources)
    "{it.number}: {it.needed} = {it.packs} × {it.pack_size} - {it.surplus}, {from}"
  })

  gaps = order.gaps.map(it => {
    "{amount_text(it.missing)} like [{it.lookalikes.join(" ")}], {sources_text(it.sources)}"
  })

  (rows, gaps.sorted())
}

fn check_line(catalog: Catalog, line: Wanted, shown: ShownLine) {
  expect amount_text(shown.asked) == catalog.amount(line.part, line.pieces)
  expect shown.is_too_large == catalog.is_too_large(line)
  steps = shown.steps.map(it => {
    "{amount_text(it.takes)} → {it.gives.map(amount_text).join(" + ")} by {it.notice_id}"
  })

  expect steps.sorted() == catalog.steps(line).sorted()

  // A part's step comes after every step that gives some of it.
  for i, step in shown.steps {
    expect shown.steps[i..].all(later => later.gives.all(it => it.number != step.takes.number))
  }
}

fn check_list(buyer: TestClient, catalog: Catalog, list: ModelList) {
  shown = buyer.send(Server.lists.open(list.id))
  expect shown.lines == list.lines.map(line => line.saved())
  order = shown.order else panic("a short list has few steps")
  expect order.lines.size == list.lines.size
  for i, line in list.lines { check_line(catalog, line, order.lines[i]) }
  (rows, gaps) = catalog.order(list.lines)
  expect order_texts(order) == (rows, gaps)

  // No editor changes what a list comes to without the buyer being told, apart from first entries.
  is_told = not shown.notices.is_empty() or not shown.changes.is_empty()
  expect list.when_read.outcome(list.lines) == catalog.outcome(list.lines) or is_told

  news = catalog.news(list)
  expect shown.notices.map(it => it.id) == news.notices
  expect shown.changes.map(it => (copy it.number, copy it.was, copy it.became))
    == news.changes.map(id => {
      PartChange { part, was, became } = copy catalog.changes[id - 1]
      (Text(part.number), was, became)
    })

  left_out = gaps.size + list.lines.count(line => catalog.is_too_large(line))
  [summary] = buyer.send(Server.lists.mine()) else panic("each buyer has one list")
  expect (summary.id, summary.line_count) == (list.id, list.lines.size)
  expect summary.part_count == rows.size and summary.left_out_count == left_out
  expect summary.notice_count == news.notices.size and summary.change_count == news.changes.size
}

// Each run begins with some changes, a notice for most parts and a few lines, since short runs
// seldom get far.
test "each buyer reads what a plain model says, whatever anyone changes" (
  first_entries: [(Name, Entry); 4],
  first_rulings: [Ruling?; 5],
  first_lines: [(Name, Count); 3],
  actions: Actions,
) with scenarios {
  set_time_limit(5m)
  play(() => {
    (editor, buyers) = (signed_in("admin"), Buyer.all.map(it => joined(it.name)))
    var catalog = Catalog {}
    for part in Name.all {
      pack_size = part.pack_size else continue
      add_part(editor, part.number, pack_size)
      catalog.parts[part] = Details { description: "A part", pack_size }
    }

    // All of these notices and changes are new to Ann's list, and none is to Bo's.
    var lists: List<ModelList> = [
      ModelList { id: save_list(buyers[0], "Ann's", []), when_read: catalog },
    ]
    for (part, entry) in first_entries { enter(editor, edit catalog, edit lists, part, entry) }
    for i, drawn in first_rulings {
      if drawn is some(ruling) {
        publish(editor, edit catalog, edit lists, Name.all[i], ruling)
      }
    }

    lists.push(ModelList { id: save_list(buyers[1], "Bo's", []), when_read: catalog })
    for i, buyer in buyers {
      for (part, count) in first_lines {
        lists[i].screen = catalog.news(lists[i])
        change(buyer, edit lists[i], :add(part, count))
      }

      check_list(buyer, catalog, lists[i])
    }

    for action in actions {
      match action {
        :publish(part, ruling) => publish(editor, edit catalog, edit lists, part, ruling)
        :import_sheet(rulings) => import_sheet(editor, edit catalog, edit lists, rulings)
        :enter(part, entry) => enter(editor, edit catalog, edit lists, part, entry)
        :change(who, what) => change(buyers[Int(who)], edit lists[Int(who)], what)
        :read(who, is_fresh) => read(buyers[Int(who)], catalog, edit lists[Int(who)], is_fresh)
      }

      for i, buyer in buyers { check_list(buyer, catalog, lists[i]) }
    }
  })
}
