// Proves that what a person is sent doesn't depend on anyone else's lists. Nothing calls this code.
// Add a case here for each new export that's given the saved data.
import calls { Edit, Seen }
import extra/data_table { Query }
import server/backend { Tx, User }
import ../share/values { ListName, NewPart, Quantity, TypedLine, TypedNumber }
import ./access
import ./account
import ./explaining
import ./importing
import ./lists
import ./news { Cards }
import ./notices { NewNotice }
import ./parts
import ./planning { Sheet }
import ./right_summaries { own_lists }
import ./state { Details, Line, State }

// The two are the same, except that everyone else may have any lists at all in each, or none.
spec fn look_alike(user_id: Text, db: State, other: State) -> Bool {
  shares_the_same(db, other) and every id: Text {
    identical(db.lists.row((user_id, id)), other.lists.row((user_id, id)))
  }
}

spec fn shares_the_same(db: State, other: State) -> Bool {
  // A new table won't compile until it's listed here.
  State { names, parts: catalog, notices: published, changes, lists: _ } = db
  identical(names, other.names)
    and identical(catalog, other.parts)
    and identical(published, other.notices)
    and identical(changes, other.changes)
}

// A refusal could give a list away too, so it's compared as a reply is.
type Outcome<T, E> = replied(T) | refused(E)

fn outcome<T, E>(call: fn() -> T fails E) -> Outcome<T, E> {
  :replied(call() catch refusal { return :refused(refusal) })
}

// ## Queries
pub type Read =
  | me
  | one_part(Text, Quantity)
  | newest(Int)
  | browse(Query)
  | suggest(Text)
  | open_part(Text)
  | preview(Sheet)
  | mine
  | open_list(Text)

pub fn reads_alike(user: User, db: State, other: State, asked: Read) -> ProofOnly<Bool>
    fails nothing {
  proved require look_alike(user.id, db, other)
  claim result

  proof has_same_ids(user.id, db, other)
  match asked {
    :me => agree(db, other, it => account.me(user, it))
    :one_part(typed, quantity) =>
      agree(db, other, it => explaining.one_part(user, it, typed, quantity))
    :newest(page) => agree(db, other, it => notices.newest(user, it, page))
    :browse(query) => agree(db, other, it => parts.browse(user, it, query))
    :suggest(typed) => agree(db, other, it => parts.suggest(user, it, typed))
    :open_part(typed) => agree(db, other, it => parts.open(user, it, typed))
    :preview(sheet) => agree(db, other, it => importing.preview(user, it, sheet))
    :mine => {
      prove if own_lists(db, user.id) returns ours and own_lists(other, user.id) returns theirs {
        identical(ours, theirs)
      }

      agree(db, other, it => lists.mine(user, it))
    }
    :open_list(id) => agree(db, other, it => lists.open(user, it, id))
  }
}

fn agree<T, E>(db: State, other: State, query: fn(State) -> T fails E) -> ProofOnly<Bool> {
  first = outcome(() => query(db))
  second = outcome(() => query(other))
  proof_only(identical(first, second))
}

proof fn has_same_ids(user_id: Text, db: State, other: State) {
  require user_id.size <= Size.max_items() and look_alike(user_id, db, other)
  claim identical(access.own_list_ids(db, user_id), access.own_list_ids(other, user_id))

  same_members_sorted(
    access.own_list_ids(db, user_id),
    access.own_list_ids(other, user_id),
    (a, b) => a < b,
  )
}

// ## Mutations
// Each run has its own data and its own transaction.
pub data World { db: State, tx: Tx }

spec fn worlds_look_alike(ours: World, theirs: World) -> Bool {
  identical(ours.tx, theirs.tx) and look_alike(ours.tx.user_id, ours.db, theirs.db)
}

// The two still look alike afterward, so no later call can tell them apart either.
fn agree_on<T, E>(
  edit ours: World,
  edit theirs: World,
  mutation: fn(edit State, edit Tx) -> T fails E,
) -> ProofOnly<Bool> {
  spec user_id = ours.tx.user_id
  first = outcome(() => mutation(edit ours.db, edit ours.tx))
  second = outcome(() => mutation(edit theirs.db, edit theirs.tx))
  proof_only(identical(first, second) and look_alike(user_id, ours.db, theirs.db))
}

pub type ListWrite =
  | create(ListName, List<TypedLine>)
  | rename(Text, Edit<ListName>)
  | delete(Text, Seen<Int>)
  | add_lines(Text, List<TypedLine>)
  | change_line(Text, Int, Edit<TypedLine>)
  | correct(Text, Text, TypedNumber)
  | remove_line(Text, Seen<Line>)
  | mark_read(Text, Cards)

pub fn writes_lists_alike(edit a: World, edit b: World, asked: ListWrite) -> ProofOnly<Bool>
    fails nothing {
  proved require worlds_look_alike(a, b)
  claim result

  // Nothing from a list is copied to where others could read it.
  claim shares_the_same(a.db, old a.db)

  proof has_same_ids(a.tx.user_id, a.db, b.db)
  match asked {
    :create(name, lines) =>
      agree_on(edit a, edit b, (db, tx) => lists.create(edit db, edit tx, name, lines))
    :rename(id, name) =>
      agree_on(edit a, edit b, (db, tx) => lists.rename(edit db, edit tx, id, name))
    :delete(id, seen) =>
      agree_on(edit a, edit b, (db, tx) => lists.delete(edit db, edit tx, id, seen))
    :add_lines(id, lines) =>
      agree_on(edit a, edit b, (db, tx) => lists.add_lines(edit db, edit tx, id, lines))
    :change_line(id, line_id, change) =>
      agree_on(edit a, edit b, (db, tx) => lists.change_line(edit db, edit tx, id, line_id, change))
    :correct(id, wrong, right) =>
      agree_on(edit a, edit b, (db, tx) => lists.correct(edit db, edit tx, id, wrong, right))
    :remove_line(id, seen) =>
      agree_on(edit a, edit b, (db, tx) => lists.remove_line(edit db, edit tx, id, seen))
    :mark_read(id, cards) =>
      agree_on(edit a, edit b, (db, tx) => lists.mark_read(edit db, edit tx, id, cards))
  }
}

pub type CatalogWrite =
  | add(NewPart)
  | add_many(List<NewPart>)
  | update(Text, Edit<Details>)
  | delete(Text, Seen<Details>)
  | publish(Text, Seen<Int?>, NewNotice)
  | publish_sheet(Sheet, Seen<Text>)

pub fn writes_catalog_alike(edit a: World, edit b: World, asked: CatalogWrite) -> ProofOnly<Bool>
    fails nothing {
  proved require worlds_look_alike(a, b)
  claim result

  match asked {
    :add(part) => agree_on(edit a, edit b, (db, tx) => parts.add(edit db, edit tx, part))
    :add_many(all) => agree_on(edit a, edit b, (db, tx) => parts.add_many(edit db, edit tx, all))
    :update(number, change) =>
      agree_on(edit a, edit b, (db, tx) => parts.update(edit db, edit tx, number, change))
    :delete(number, seen) =>
      agree_on(edit a, edit b, (db, tx) => parts.delete(edit db, edit tx, number, seen))
    :publish(number, seen, notice) =>
      agree_on(edit a, edit b, (db, tx) => notices.publish(edit db, edit tx, number, seen, notice))
    :publish_sheet(sheet, seen) =>
      agree_on(edit a, edit b, (db, tx) => importing.publish(edit db, edit tx, sheet, seen))
  }
}
