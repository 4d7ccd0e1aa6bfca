import calls { Edit, Seen }
import server/access_test { Customer }
import server/scenarios { Reply, TestClient, anonymous, checkpoint }
import server/two_worlds
import ../share/values { TypedLine }
import ./account { joined, mailed_code, signed_in }
import ./importing { publishing }
import ./lists { save_list }
import ./main { play }
import ./news { reading }
import ./notices { declaring, replacing }
import ./parts { add_part, delete_part }
import ./people { invited }
import ./sample { with_sample }
import ./state { Details, Line }
import ./reset

// This finds each export by itself, and fails if a user can see or change what's another's, or use
// what's for a higher role. The catalog is meant to be shared.
test "each route keeps users apart" with scenarios {
  set_time_limit(5m)
  access_test.run(play, set_up_users, [
    :shared("/_calls/account/join"),
    :shared("/_calls/reset/*"),
    :shared("/_calls/explaining/*"),
    :shared("/_calls/importing/*"),
    :shared("/_calls/notices/*"),
    :shared("/_calls/parts/*"),
    :shared("/_calls/sample/*"),
  ])
}

// This plays a scene twice, changing only a secret, and fails if any route then sends an outsider
// something different.
test "only an admin can tell what a member's email address is" with scenarios {
  set_time_limit(5m)
  two_worlds.run(play, worlds => {
    (admin, (bo, _)) = (signed_in("admin"), invited("bo", :editor))
    _ = worlds.secretly_either(
      owner: admin,
      outsiders: [bo, anonymous()],
      () => admin.post_call(Server.people.invite("Ann", "ann@example.com", :buyer)),
      () => admin.post_call(Server.people.invite("Ann", "amy@example.com", :buyer)),
    )

    // The test changes one input at a time, so it wouldn't find these by itself.
    admin.send(Server.sample.load())
    _ = bo.send(declaring("FLT-10", :discontinued))
    add_part(bo, "TYPO")
    bo.send(Server.parts.delete("TYPO", Seen.of(Details { description: "A part", pack_size: 1 })))
    _ = bo.send(publishing(bo, ["FLT-10,,WSH-M8,1,"]))
    change_a_password("cy")
  })
}

test "nobody can tell what's on another person's list" with scenarios {
  set_time_limit(5m)
  two_worlds.run(play, worlds => {
    (admin, ann, bo) = (with_sample(), joined("ann"), joined("bo"))
    _ = save_list(bo, "Valves", [("VLV-12-G", 1)])
    line = TypedLine { number: "FLT-10", quantity: 12 }
    _ = worlds.secretly_either(
      owner: ann,
      outsiders: [bo, admin, anonymous()],
      () => ann.post_call(Server.lists.create("Secret project", [copy line])),
      () => ann.post_call(Server.lists.create("Nothing much", [])),
    )

    delete_part(admin, "FLT-10")
    _ = admin.send(publishing(admin, ["FLT-10,Oil filter,WSH-M8,1,"]))
    change_a_password("cy")
  })
}

type Secret = made | changed | deleted

test "nobody can tell that another person has made, changed or deleted a list" with scenarios {
  set_time_limit(10m)
  secret = each(Secret.made, :changed, :deleted)
  two_worlds.run(play, worlds => {
    (admin, ann, bo) = (with_sample(), joined("ann"), joined("bo"))
    add_part(admin, "RARE")
    id = save_list(ann, "Pumps", [("FLT-10", 2), ("BRG 204", 4), ("X9", 1)])
    notice = admin.send(declaring("FLT-10", :discontinued))
    outsiders = [copy bo, copy admin, anonymous()]
    _ = worlds.secretly(owner: ann, outsiders: outsiders, () => match secret {
      :made => ann.post_call(Server.lists.create("Secret project", [line_of("RARE", 7)]))
      :changed => {
        replies = change_in_every_way(ann, id, notice)
        expect replies.all(reply => reply.status() < 300)
        copy replies[0]
      }
      :deleted => ann.post_call(Server.lists.delete(id, Seen.of(1)))
    })

    // The test changes one input at a time, so it wouldn't find these by itself.
    for outsider in outsiders {
      _ = change_in_every_way(outsider, id, notice)
      _ = outsider.post_call(Server.lists.delete(id, Seen.of(1)))
      _ = outsider.post_call(Server.lists.create("Secret project", [line_of("RARE", 7)]))
    }

    details = Details { description: "A part", pack_size: 1 }
    _ = admin.post_call(Server.parts.open("RARE"))
    _ = admin.post_call(Server.parts.delete("RARE", Seen.of(details)))
    _ = admin.post_call(declaring("FLT-10", :current, seen: notice))
    _ = admin.send(publishing(admin, ["RARE,Rare,FLT-10,1,", "X9,Unknown,,0,"]))
    change_a_password("cy")
  })
}

// A new outsider does this, since it ends their sessions.
fn change_a_password(name: Str) {
  joined(name).send(Server.account.change_password("a-password", "a-second-password"))
  since = checkpoint()
  anonymous().send(Server.reset.send_link("{name}@example.com"))
  anonymous().send(Server.reset.set_password(mailed_code(name, since), "a-third-password"))
}

const privacy_proof: Str = embed "privacy.stet"

// README.md says that the proof leaves these out. None of them looks at a list.
const left_out_of_proof: List<Text> = [
  "account.join", "account.sign_in", "account.change_password", "people.list", "people.invite",
  "people.withdraw", "people.set_role", "people.set_disabled", "reset.send_link",
  "reset.set_password", "sample.load",
]

test "the proof of privacy has every export, apart from those that it's known to leave out"
    with scenarios {
  play(() => {
    names = scenarios.served_routes()
      .filter_map(((_, path)) => path.strip_prefix("/_calls/").map(it => it.replace("/", ".")))
    unproved = names.filter(name => name.has('.') and not privacy_proof.contains(" {name}("))
    expect unproved.sorted() == left_out_of_proof.sorted()
  })
}

fn line_of(number: Str, quantity: Int) -> TypedLine { TypedLine { number, quantity } }

fn change_in_every_way(client: TestClient, id: Text, notice: Int) -> List<Reply> {
  more = Edit.of(line_of("FLT-10", 2), line_of("FLT-10", 9))
  last = Line { id: 3, number: "X9", quantity: 1 }
  [
    client.post_call(Server.lists.rename(id, Edit.of("Pumps", "Secret project"))),
    client.post_call(Server.lists.change_line(id, 1, more)),
    client.post_call(Server.lists.correct(id, "BRG 204", "BRG-204")),
    client.post_call(Server.lists.remove_line(id, Seen.of(last))),
    client.post_call(reading(id, notices: [notice])),
    client.post_call(Server.lists.add_lines(id, [line_of("RARE", 7)])),
  ]
}

// This lists what a buyer may use after `except`, so that a route that's added later is refused.
const only_for_editors = """
  /_calls/parts/* /_calls/notices/* /_calls/importing/* except /_calls/parts/browse
  /_calls/parts/open /_calls/parts/suggest /_calls/notices/newest
  """

// This is called for each of two users, on one server.
fn set_up_users(name: Str) -> Customer {
  (buyer, signed_out, admin) = (joined(name), joined("old-{name}"), signed_in("admin"))
  expect signed_out.post("/_calls/sign_out", "").status() == 204
  ((editor, _), (leaver, leaver_id)) =
    (invited("editor-{name}", :editor), invited("left-{name}", :admin))
  old_number = publish_some_notices(editor, name.first_bytes(1).upper_ascii())
  for owner in [copy buyer, copy leaver] { keep_a_list(owner, name, old_number) }
  Customer {
    people: [copy buyer],
    staff: [copy admin, copy editor],
    staff_only: ["/_calls/people/*", "/_calls/sample/*"],
    refused: [
      (signed_out, "/_calls/account/me"),
      (buyer, only_for_editors),
      (editor, "/_calls/people/* /_calls/sample/*"),
    ],
    leavers: [(leaver, admin.new_call(Server.people.set_disabled(leaver_id, true)))],
  }
}

// Returns a part that has been replaced. The test takes any text that has a customer's name in it
// for their secret, so these shared parts have only their initial.
fn publish_some_notices(editor: TestClient, initial: Str) -> Text {
  for kind in ["OLD", "NEW", "SPARE"] { add_part(editor, "{kind}-{initial}") }
  first = editor.send(declaring("OLD-{initial}", :discontinued))
  second = editor.send(declaring("OLD-{initial}", :current, seen: first))
  _ = editor.send(replacing("OLD-{initial}", [("NEW-{initial}", 2)], seen: second))
  "OLD-{initial}"
}

fn keep_a_list(owner: TestClient, name: Str, number: Text) {
  id = save_list(owner, "Pumps of {name}", [(copy number, 3)])
  was = TypedLine { number, quantity: 3 }
  _ = owner.send(Server.lists.change_line(id, 1, Edit.of(was, TypedLine { number, quantity: 4 })))
}
