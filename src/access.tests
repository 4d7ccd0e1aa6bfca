import calls { Edit }
import server/access_test { Customer }
import server/scenarios { TestClient, anonymous }
import server/two_worlds
import ../share/values { TypedLine }
import ./account { joined, signed_in }
import ./lists { save_list }
import ./main { play }
import ./notices { declaring, replacing }
import ./parts { add_part }
import ./people { invited }
import ./sample { with_sample }

// This finds each export by itself, and fails if a user can see or change what's another's, or use
// what's for a higher role. The catalog is meant to be shared.
test "each route keeps users apart" with scenarios {
  set_time_limit(5m)
  access_test.run(play, set_up_users, [
    :shared("/_calls/account/join"),
    :shared("/_calls/reset/*"),
    :shared("/_calls/explaining/*"),
    :shared("/_calls/notices/*"),
    :shared("/_calls/parts/*"),
    :shared("/_calls/sample/*"),
  ])
}

// This plays a scene twice, changing only a secret, and fails if any route then sends an outsider
// something different.
test "only an admin can tell what a member's email address is" with scenarios {
  set_time_limit(5m)
  two_worlds.run(play, worlds => {
    (admin, (bo, _)) = (signed_in("admin"), invited("bo", :editor))
    _ = worlds.secretly_either(
      owner: admin,
      outsiders: [bo, anonymous()],
      () => admin.post_call(Server.people.invite("Ann", "ann@example.com", :buyer)),
      () => admin.post_call(Server.people.invite("Ann", "amy@example.com", :buyer)),
    )
  })
}

test "nobody can tell what's on another person's list" with scenarios {
  set_time_limit(5m)
  two_worlds.run(play, worlds => {
    (admin, ann, bo) = (with_sample(), joined("ann"), joined("bo"))
    _ = save_list(bo, "Valves", [("VLV-12-G", 1)])
    line = TypedLine { number: "FLT-10", quantity: 12 }
    _ = worlds.secretly_either(
      owner: ann,
      outsiders: [bo, admin, anonymous()],
      () => ann.post_call(Server.lists.create("Secret project", [copy line])),
      () => ann.post_call(Server.lists.create("Nothing much", [])),
    )
  })
}

// This lists what a buyer may use after `except`, so that a route that's added later is refused.
const only_for_editors = """
  /_calls/parts/* /_calls/notices/* except /_calls/parts/browse /_calls/parts/sheet
  /_calls/parts/suggest /_calls/notices/newest
  """

// This is called for each of two users, on one server.
fn set_up_users(name: Str) -> Customer {
  (buyer, signed_out, admin) = (joined(name), joined("old-{name}"), signed_in("admin"))
  expect signed_out.post("/_calls/sign_out", "").status() == 204
  ((editor, _), (leaver, leaver_id)) =
    (invited("editor-{name}", :editor), invited("left-{name}", :admin))
  old_number = publish_some_notices(editor, name.first_bytes(1).upper_ascii())
  for owner in [copy buyer, copy leaver] { keep_a_list(owner, name, old_number) }
  Customer {
    people: [copy buyer],
    staff: [copy admin, copy editor],
    staff_only: ["/_calls/people/*", "/_calls/sample/*"],
    refused: [
      (signed_out, "/_calls/account/me"),
      (buyer, only_for_editors),
      (editor, "/_calls/people/* /_calls/sample/*"),
    ],
    leavers: [(leaver, admin.new_call(Server.people.set_disabled(leaver_id, true)))],
  }
}

// Returns a part that has been replaced. The test takes any text that has a customer's name in it
// for their secret, so these shared parts have only their initial.
fn publish_some_notices(editor: TestClient, initial: Str) -> Text {
  for kind in ["OLD", "NEW", "SPARE"] { add_part(editor, "{kind}-{initial}") }
  first = editor.send(declaring("OLD-{initial}", :discontinued))
  second = editor.send(declaring("OLD-{initial}", :current, seen: first))
  _ = editor.send(replacing("OLD-{initial}", [("NEW-{initial}", 2)], seen: second))
  "OLD-{initial}"
}

fn keep_a_list(owner: TestClient, name: Str, number: Text) {
  id = save_list(owner, "Pumps of {name}", [(copy number, 3)])
  was = TypedLine { number, quantity: 3 }
  _ = owner.send(Server.lists.change_line(id, 1, Edit.of(was, TypedLine { number, quantity: 4 })))
}
