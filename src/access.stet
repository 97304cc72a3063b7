// Who may see and do what. Queries and mutations get their rows from these functions, and don't
// test the user themselves. One that takes a `Planner` can't be called for anyone else.
import ./roles { Planner }
import ./state { Desk, State }

// Every desk with its id, in the order that they were added.
pub fn desks(db: State, _planner: Planner) -> List<(Text, Desk)> { db.desks.all().to_list() }
