// These tests break each rule on purpose. The mutations never do, so nothing else would notice if a
// rule were weakened or removed.

// Returns the name of the rule that refuses this edit of a small catalog, or "" if none does.
fn refusal(user_id: Str, role: Role, make_edit: fn(edit State)) -> Text {
  var before = State {}
  for number in ["A", "B", "C"] { before.parts.insert(number, a_part()) }
  var after = copy before, tx = saved_state.fake_tx(user_id, Moment.epoch(), role.rank())
  make_edit(edit after)
  saved_state.run_rules(before, after, edit tx)
  if tx.broken_rule is some(broken) { "{broken.text()}" } else { "" }
}

fn a_part() -> Part { Part { description: "A part", pack_size: 1 } }

test "only an admin can set someone else's name" {
  expect refusal("ann", :buyer, db => db.names.put("ann", "Ann")) == ""
  expect refusal("bo", :admin, db => db.names.put("ann", "Ann")) == ""
  expect refusal("bo", :editor, db => db.names.put("ann", "Ann")).contains("only an admin")
}

test "only an editor changes the catalog" {
  expect refusal("ed", :editor, db => db.parts.put("D", a_part())) == ""
  expect refusal("bo", :buyer, db => db.parts.put("D", a_part())).contains("only an editor")
  expect refusal("bo", :buyer, db => db.parts.remove("C")).contains("only an editor")
}
