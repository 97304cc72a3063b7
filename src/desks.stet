// The hotel's desks, which planners keep.
import ./access
import ./roles { Planner }
import ./state { Desk, State }

pub data DeskDetails { name: state.DeskName, usual_limit: state.Limit }
pub data ListedDesk { key id: Text, details: DeskDetails }

fn details_of(desk: Desk) -> DeskDetails {
  DeskDetails { name: desk.name, usual_limit: desk.usual_limit }
}

export query list(planner: Planner, db: State) -> List<ListedDesk> {
  access.desks(db, planner).map(((id, desk)) => ListedDesk { id, details: details_of(desk) })
}
