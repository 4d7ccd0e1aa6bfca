import server/access_test { Customer }
import server/scenarios { anonymous }
import server/two_worlds
import ./account { joined, signed_in }
import ./main { play }
import ./notices { declaring, replacing }
import ./parts { add_part }
import ./people { invited }

// This finds each export by itself, and fails if a user can see or change what's another's, or use
// what's for a higher role. The catalog is meant to be shared.
test "each route keeps users apart" with scenarios {
  set_time_limit(5m)
  access_test.run(play, set_up_users, [
    :shared("/_calls/account/join"),
    :shared("/_calls/reset/*"),
    :shared("/_calls/explaining/*"),
    :shared("/_calls/notices/*"),
    :shared("/_calls/parts/*"),
    :shared("/_calls/sample/*"),
  ])
}

// This plays a scene twice, changing only a secret, and fails if any route then sends an outsider
// something different.
test "only an admin can tell what a member's email address is" with scenarios {
  set_time_limit(5m)
  two_worlds.run(play, worlds => {
    (admin, (bo, _)) = (signed_in("admin"), invited("bo", :editor))
    _ = worlds.secretly_either(
      owner: admin,
      outsiders: [bo, anonymous()],
      () => admin.post_call(Server.people.invite("Ann", "ann@example.com", :buyer)),
      () => admin.post_call(Server.people.invite("Ann", "amy@example.com", :buyer)),
    )
  })
}

// This lists what a buyer may use after `except`, so that a route that's added later is refused.
const only_for_editors = """
  /_calls/parts/* /_calls/notices/* except /_calls/parts/browse /_calls/parts/sheet
  /_calls/parts/suggest /_calls/notices/newest
  """

// This is called for each of two users, on one server.
fn set_up_users(name: Str) -> Customer {
  (buyer, signed_out, admin) = (joined(name), joined("old-{name}"), signed_in("admin"))
  expect signed_out.post("/_calls/sign_out", "").status() == 204
  ((editor, _), (leaver, leaver_id)) =
    (invited("editor-{name}", :editor), invited("left-{name}", :admin))
  for number in ["OLD-{name}", "NEW-{name}", "SPARE-{name}"] { add_part(editor, number) }
  old_number = "OLD-{name}".upper_ascii()
  first = editor.send(declaring(old_number, :discontinued))
  second = editor.send(declaring(old_number, :current, seen: first))
  _ = editor.send(replacing(old_number, [("NEW-{name}", 2)], seen: second))
  Customer {
    people: [copy buyer],
    staff: [copy admin, copy editor],
    staff_only: ["/_calls/people/*", "/_calls/sample/*"],
    refused: [
      (signed_out, "/_calls/account/me"),
      (buyer, only_for_editors),
      (editor, "/_calls/people/* /_calls/sample/*"),
    ],
    leavers: [(leaver, admin.new_call(Server.people.set_disabled(leaver_id, true)))],
  }
}
