// These tests break each rule on purpose. The mutations never do, so nothing else would notice if a
// rule were weakened or removed.

// Returns the name of the rule that refuses this edit, or "" if none does. The catalog begins with
// the parts A, B and C, and B replaces A. GONE was deleted. Ann has one list.
fn refusal(user_id: Str, role: Role, make_edit: fn(edit State)) -> Text {
  var before = State {}
  for number in ["A", "B", "C"] { before.parts.insert(number, a_part()) }
  force_notice(edit before, "A", replaced_by("B"))
  before.changes.insert(1, deletion("GONE"))
  before.lists.insert(("ann", "1"), list_of("ann"))
  var after = copy before, tx = saved_state.fake_tx(user_id, Moment.epoch(), role.rank())
  make_edit(edit after)
  saved_state.run_rules(before, after, edit tx)
  if tx.broken_rule is some(broken) { "{broken.text()}" } else { "" }
}

fn list_of(owner: Str) -> Private<PartsList> {
  Private(owner, PartsList { name: "Pumps", changed_at: Moment.epoch() })
}

fn a_part() -> Part { Part { description: "A part", pack_size: 1 } }

test "only an admin can set someone else's name" {
  expect refusal("ann", :buyer, db => db.names.put("ann", "Ann")) == ""
  expect refusal("bo", :admin, db => db.names.put("ann", "Ann")) == ""
  expect refusal("bo", :editor, db => db.names.put("ann", "Ann")).contains("only an admin")
}

test "only its owner makes, changes or deletes a list" {
  expect refusal("ann", :buyer, db => db.lists.remove(("ann", "1"))) == ""
  expect refusal("bo", :admin, db => db.lists.remove(("ann", "1"))).contains("only its owner")
  expect refusal("bo", :buyer, db => db.lists.put(("bo", "2"), list_of("bo"))) == ""
  expect refusal("bo", :buyer, db => db.lists.put(("bo", "2"), list_of("ann"))).contains("owner")
  expect refusal("bo", :admin, db => db.lists.put(("ann", each("1", "2")), list_of("bo")))
    .contains("only its owner")
}

test "only an editor changes the catalog" {
  expect refusal("ed", :editor, db => db.parts.put("D", a_part())) == ""
  expect refusal("bo", :buyer, db => db.parts.put("D", a_part())).contains("only an editor")
  expect refusal("bo", :buyer, db => db.parts.remove("C")).contains("only an editor")
  expect refusal("bo", :buyer, db => db.changes.put(2, deletion("C"))).contains("only an editor")
}

// Saves a notice and its part's status, with none of the mutation's checks.
pub fn force_notice(edit db: State, number: Text, status: Status) {
  id = db.notices.size() + 1
  db.notices.insert(id, Notice {
    number,
    status,
    reason: "Old",
    editor_id: "ed",
    at: Moment.epoch(),
  })

  _ = db.parts.update(number, part => {
    part.status = status
    part.notice_id = id
  })
}

fn replaced_by(number: Text) -> Status { :replaced([Replacement { number, quantity: 1 }]) }

test "a notice is never changed or removed" {
  expect refusal("ed", :editor, db => db.notices.remove(1)).contains("never changed")
  expect refusal("ed", :editor, db => {
    _ = db.notices.update(1, it => { it.reason = "New" })
  }).contains("never changed")
}

test "a notice is in its own editor's name" {
  expect refusal("ed", :editor, db => force_notice(edit db, "C", :discontinued)) == ""
  expect refusal("flo", :editor, db => force_notice(edit db, "C", :discontinued)).contains("name")
}

test "replacements never loop" {
  expect refusal("ed", :editor, db => force_notice(edit db, "B", replaced_by("C"))) == ""
  expect refusal("ed", :editor, db => force_notice(edit db, "B", replaced_by(each("A", "B"))))
    .contains("never loop")
  expect refusal("ed", :editor, db => {
    force_notice(edit db, "B", replaced_by("C"))
    force_notice(edit db, "C", replaced_by("A"))
  }).contains("never loop")
}

test "a part's status is what its latest notice says" {
  expect refusal("ed", :editor, db => db.parts.put("A", a_part())).contains("latest notice")
  expect refusal("ed", :editor, db => db.parts.put("C", Part { ..a_part(), status: :discontinued }))
    .contains("latest notice")
  expect refusal("ed", :editor, db => {
    force_notice(edit db, "C", :discontinued)
    db.parts.put("C", a_part())
  }).contains("latest notice")
}

test "every part that a notice names is in the catalog" {
  expect refusal("ed", :editor, db => delete(edit db, "C")) == ""
  expect refusal("ed", :editor, db => delete(edit db, each("A", "B"))).contains("in the catalog")
  expect refusal("ed", :editor, db => force_notice(edit db, "C", replaced_by("Z")))
    .contains("in the catalog")
}

fn deletion(number: Text) -> Change {
  Change { number, was: a_part().details(), became: none, editor_id: "ed", at: Moment.epoch() }
}

fn delete(edit db: State, number: Text) {
  db.parts.remove(number)
  db.changes.insert(2, deletion(number))
}

test "each change to a part is recorded" {
  changed = each(Part { ..a_part(), pack_size: 2 }, Part { ..a_part(), description: "Another" })
  expect refusal("ed", :editor, db => db.parts.put(each("C", "NEW"), a_part())) == ""
  expect refusal("ed", :editor, db => db.parts.put("C", changed)).contains("is recorded")
  expect refusal("ed", :editor, db => db.parts.remove("C")).contains("is recorded")
  expect refusal("ed", :editor, db => db.parts.put("GONE", a_part())).contains("is recorded")
  expect refusal("flo", :editor, db => delete(edit db, "C")).contains("is recorded")
  expect refusal("ed", :editor, db => {
    db.parts.put("C", changed)
    db.changes.insert(2, deletion("C"))
  }).contains("is recorded")
}

test "a recorded change is never altered or removed" {
  expect refusal("ed", :editor, db => db.changes.remove(1)).contains("never altered")
  expect refusal("ed", :editor, db => db.changes.put(1, deletion("X"))).contains("never altered")
}
