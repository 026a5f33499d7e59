// Who may do what. Everyone who is signed in may read the whole board, and an export that takes
// `Staff` is for fleet managers. Mutations get their rows here, and don't test the user themselves.
import calls
import ./state { State }

// Returns an open depot's position along the highway.
pub fn depot(db: State, id: Str) -> Size {
  db.highway.find(id) else fail calls.not_found("That depot isn't on the highway any more.")
}
