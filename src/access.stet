// Who may do what. Queries and mutations ask these functions, and don't test the user themselves.
// Everyone who is signed in may read the catalog.
import calls
import server/backend { Tx }
import server/private_rows { Private }
import ./roles { Role }
import ./state { Part, PartsList, State }

pub fn may_edit_catalog(rank: Int) -> Bool { rank >= Role.editor.rank() }

pub fn check_editor(rank: Int) {
  if not may_edit_catalog(rank) {
    fail calls.forbidden("Only an editor can change the catalog.")
  }
}

pub fn part(db: State, number: Text) -> Part {
  db.parts.get(number) else fail calls.not_found("{number} isn't in the catalog.")
}

// ## Lists
// A list is only for its owner, whatever anyone else's role is.

pub fn own_list_ids(db: State, user_id: Text) -> List<Text> {
  claim every id: Text { result.has(id) == (db.lists.row((user_id, id)) is not none) }
  claim every i in 0..result.size {
    every j in 0..i { result[j] < result[i] }
  }

  db.lists.all().under(user_id).keys().map(key => key.1)
}

// This is the only way to look inside a list. Another's gets the same answer as one that's gone.
pub fn own_list(db: State, user_id: Text, id: Text) -> PartsList {
  claim succeeds == (db.lists.row((user_id, id))?.owner == user_id)

  if db.lists.get((user_id, id)) is some(stored)
      and stored.read(private_rows.read_as(user_id)) is some(list) {
    return list
  }

  fail calls.not_found("You have no such list. It may have been deleted.")
}

pub fn put_own_list(edit db: State, tx: Tx, id: Text, take list: PartsList) {
  db.lists.put((tx.user_id, id), Private(tx.user_id, list))
}

pub fn remove_own_list(edit db: State, tx: Tx, id: Text) { db.lists.remove((tx.user_id, id)) }
