// Who may do what. Queries and mutations ask these functions, and don't test the user themselves.
// Everyone who is signed in may read the catalog.
import calls
import ./roles { Role }
import ./state { Part, State }

pub fn may_edit_catalog(rank: Int) -> Bool { rank >= Role.editor.rank() }

pub fn check_editor(rank: Int) {
  if not may_edit_catalog(rank) {
    fail calls.forbidden("Only an editor can change the catalog.")
  }
}

pub fn part(db: State, number: Text) -> Part {
  db.parts.get(number) else fail calls.not_found("{number} isn't in the catalog.")
}
