// What the server saves, and the rules that it follows. Rows are held in memory, and each change is
// synced to a log on disk before the reply is sent.
import server/members
import server/private_rows { Private }
import server/saved_state
import server/store
import ../share/values {
  Description, ListName, PackSize, Quantity, Ratio, Reason, max_replacements, without_punctuation,
}
import ./changes { are_recorded }
import ./loops
import ./roles { Role }
import ./upgrading { PartsListV1 }

// A form shows the message that follows each `where`.
pub type UserName = Text
  where not it.is_blank() and it.char_count() <= 100, "Enter a name of up to 100 characters."

pub data Replacement { key number: Text, quantity: Ratio }

// All of these together stand in for one old part.
pub type Replacements = List<Replacement> where 1 <= it.size <= max_replacements

// Nothing replaces a part that's discontinued.
pub type Status = current | replaced(Replacements) | discontinued

pub fn Status.replacements(self) -> List<Replacement> {
  if self is :replaced(replacements) { replacements } else { [] }
}

// `status` is what its latest notice says, and `notice_id` is that notice's.
pub data Part {
  description: Description,
  pack_size: PackSize,
  status: Status = :current,
  notice_id: Int? = none,
}

pub data Details { description: Description, pack_size: PackSize }

pub fn Part.details(self) -> Details {
  Details { description: @description, pack_size: @pack_size }
}

pub data PartIndexes { unpunctuated: store.Index<Text> }

pub PartIndexes is store.Indexes<Text, Part> {
  fn add_keys(edit self, number: Text, _part: Part) {
    @unpunctuated.add(without_punctuation(number))
  }
}

pub type Parts = store.Table<Text, Part, store.InMemory, PartIndexes>

// Gives the part that has this `number` a new status.
pub data Notice { number: Text, status: Status, reason: Reason, editor_id: Text, at: Moment }

// `named` finds a notice by its own part, and by each of that part's replacements.
pub data NoticeIndexes { named: store.Index<Text> }

pub NoticeIndexes is store.Indexes<Int, Notice> {
  fn add_keys(edit self, _id: Int, notice: Notice) {
    @named.add(notice.number)
    for replacement in notice.status.replacements() { @named.add(replacement.number) }
  }
}

pub type Notices = store.Table<Int, Notice, store.InMemory, NoticeIndexes>

// A part's new details, its deletion, or its entry under a number that was once deleted. `was` or
// `became` is none where the number isn't in the catalog.
pub data Change { number: Text, was: Details?, became: Details?, editor_id: Text, at: Moment }

pub data ChangeIndexes { number: store.Index<Text> }

pub ChangeIndexes is store.Indexes<Int, Change> {
  fn add_keys(edit self, _id: Int, change: Change) { @number.add(change.number) }
}

pub type Changes = store.Table<Int, Change, store.InMemory, ChangeIndexes>

// The number needn't be in the catalog, since an old list may have anything on it.
pub data Line { key id: Int, number: Text, quantity: Quantity }

// What a list's owner has read of the notices, or of the changes, by their ids. One is unread if
// it's after `news_after`, which was the newest when the list was made, and isn't in `read`.
pub data ReadMarks {
  news_after: Int = 0,
  read: Set<Int> = Set(),

  // Early releases moved `news_after` on at "Mark as read", and kept here what that skipped. These
  // stay unread until they're marked. Nothing adds to them, so a new list has none.
  legacy_unread: Set<Int> = Set(),
}

// `revision` goes up with each change to its name or its lines.
pub data PartsList {
  name: ListName,
  lines: List<Line> = [],
  last_line_id: Int = 0,
  notice_marks: ReadMarks = ReadMarks {},
  change_marks: ReadMarks = ReadMarks {},
  revision: Int = 0,
  changed_at: Moment,
}

pub PartsList is store.Row {
  version = 2
  fn upgrade(take old: PartsListV1) -> PartsList { upgrading.upgrade_list(old) }
}

pub type State {
  // By user id. Show these to others, and not email addresses.
  pub names: store.Table<Text, UserName> = store.Table(),
  pub parts: Parts = store.Table(),                                          // by number
  pub notices: Notices = store.Table(),                                      // from 1
  pub changes: Changes = store.Table(),                                      // from 1
  pub lists: store.Table<(Text, Text), Private<PartsList>> = store.Table(),  // by owner and id
}

pub State is store.Tables

pub const database = saved_state.Database<State>.new()

// Users sign in with an email address that they've shown is theirs. Their session is in a cookie.
pub const store_options: saved_state.Options = saved_state.Options {
  members: members.Options {
    token_transport: :cookie,
    names: :confirmed_emails,
    // So that an admin who leaves can be removed by another.
    top_role: Role.admin.rank(),
  },
}

pub State is saved_state.Stored {
  keeps_members = true
  keeps_jobs = true
  staff_role = Role.admin.rank()  // An export that takes `Staff` is for admins.

  // This runs after every change. If a rule is broken, nothing is saved.
  fn rules(before: State, after: State, edit tx: saved_state.Tx) {
    State { names, parts, notices, changes, lists } = after

    only_own_name = names.all_changes(before.names, (member_id, _, _) => member_id == tx.user_id)
    tx.guard_rule(
      "only an admin can set someone else's name",
      only_own_name or tx.role >= Role.admin.rank(),
    )

    only_own_lists = lists.all_changes(before.lists, (key, _, list) => {
      key.0 == tx.user_id and (list is none or list?.owner == tx.user_id)
    })

    kept_own_lists =
      tx.keeps_rule("only its owner makes, changes or deletes a list", only_own_lists)
    proved require kept_own_lists

    is_catalog_unchanged = parts.all_changes(before.parts, (_, _, _) => false)
      and notices.all_changes(before.notices, (_, _, _) => false)
      and changes.all_changes(before.changes, (_, _, _) => false)
    kept_editors_only = tx.keeps_rule(
      "only an editor changes the catalog",
      is_catalog_unchanged or tx.role >= Role.editor.rank(),
    )
    proved require kept_editors_only

    are_notices_final = notices.all_old_rows(before.notices, _ => false)
    kept_notices = tx.keeps_rule("a notice is never changed or removed", are_notices_final)
    proved require kept_notices

    is_signed = notices.all_new_values(before.notices, it => it.editor_id, id => id == tx.user_id)
    kept_signatures = tx.keeps_rule("a notice is in its own editor's name", is_signed)
    proved require kept_signatures

    are_changes_recorded = parts.all_changes(before.parts, (number, old_part, new_part) => {
      (was, became) = (old_part?.details(), new_part?.details())
      is_first_entry = was is none and before.changes.count_by(it => it.number, number) == 0
      due = Change { number, was, became, editor_id: tx.user_id, at: tx.now }
      recorded = changes.all_with_key(it => it.number, number).after(before.changes.size()).values()
      was == became or is_first_entry or recorded.has(due)
    })

    tx.guard_rule("each change to a part is recorded", are_changes_recorded)

    are_changes_final = changes.all_old_rows(before.changes, _ => false)
    kept_changes = tx.keeps_rule("a recorded change is never altered or removed", are_changes_final)
    proved require kept_changes

    // No mutation leaves a change unrecorded or makes a loop, even without the guards for those.
    if not tx.skips_proof {
      proved require are_recorded(before.parts, before.changes, parts, changes, tx)
      proved require if loops.has_no_loop(before.parts) { loops.has_no_loop(parts) }
    }
  }

  // These run after every change too, and on all the rows when a new release starts.
  fn invariants(before: State, after: State, edit checks: saved_state.Checks) {
    State { parts, notices, .. } = after

    // One search covers them all, since a sheet can change each of a long chain's parts.
    var changed = List<Text>()
    _ = parts.all_changes(before.parts, (number, _, _) => {
      changed.push(number)
      true
    })

    checks.guard_rule("replacements never loop", loops.loops_from(parts, changed).is_empty())

    are_statuses_backed =
      parts.all_changes(before.parts, (number, _, _) => after.follows_latest_notice(number))
    are_notices_followed =
      notices.all_new_values(before.notices, it => it, it => after.follows_latest_notice(it.number))
    checks.guard_rule(
      "a part's status is what its latest notice says",
      are_statuses_backed and are_notices_followed,
    )

    are_named_parts_there =
      notices.all_new_values(before.notices, it => it, it => after.has_parts_named_by(it))
    are_named_parts_kept = parts.all_changes(before.parts, (number, _, _) => {
      parts.has(number) or not after.is_named_by_notice(number)
    })

    checks.guard_rule(
      "every part that a notice names is in the catalog",
      are_named_parts_there and are_named_parts_kept,
    )
  }
}

// The notices that name a part, as the old one or as a replacement, newest first.
pub fn State.notices_naming(self, number: Text) -> List<(Int, Notice)> {
  @notices.all_with_key(it => it.named, number).reversed().to_list()
}

pub fn State.is_named_by_notice(self, number: Text) -> Bool {
  @notices.count_by(it => it.named, number) > 0
}

fn State.has_parts_named_by(self, notice: Notice) -> Bool {
  @parts.has(notice.number) and notice.status.replacements().all(it => @parts.has(it.number))
}

fn State.follows_latest_notice(self, number: Text) -> Bool {
  part = @parts.get(number) else return true
  match @notices_naming(number).first_where(((_, notice)) => notice.number == number) {
    some((id, notice)) => part.notice_id == id and part.status == notice.status
    none => part.notice_id is none and part.status is :current
  }
}

pub proof fn new_catalog_has_no_loop() { claim loops.has_no_loop(State {}.parts) }
